import ./rules/helpers { mine_of }

test "each column of the download is as worked out by hand" {
  // Digging is $35,000 a block. The high grade block's 90 t of copper have to pay for that four
  // times, and for $140,000 of milling, which they do from $3,112.
  nest = Nest(mine_of(["_..._", "x.hlx"]))
  expect to_csv(nest, 3201, 3201).lines() == [
    "x_m,depth_m,rock,copper_percent,value_usd,in_pit,joins_at_usd,year",
    "0,-40,protected,0.00,-35000.00,false,,",
    "10,-50,waste,0.00,-35000.00,true,3112,1",
    "10,-40,waste,0.00,-35000.00,false,,",
    "20,-50,waste,0.00,-35000.00,true,3112,1",
    "20,-40,high,1.00,113090.00,true,3112,1",
    "30,-50,waste,0.00,-35000.00,true,3112,1",
    "30,-40,low,0.25,-35000.00,false,7778,",
    "40,-40,protected,0.00,-35000.00,false,,",
  ]
}
