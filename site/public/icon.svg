<svg xmlns="http://www.w3.org/2000/svg" viewBox="0 0 32 32">
  <path d="M0 6h4v6h4v6h4v6h8v-6h4v-6h4V6h4v26H0z" fill="#b4532a"/>
  <path d="M12 24h8v5h-8z" fill="#45b08f"/>
</svg>
