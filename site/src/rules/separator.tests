test separator_in {
  "Tide,m;Found"               => ';'
  "Place,Wind;gusts,Found"     => ','
  "Tide,Found y|n"             => ','
  "Place, Tide, Found (y|n)"   => ','
  "Lat,long,height\tFound"     => '\t'
  "Place,\t\tTide,\t\tFound"   => ','
  "Tide,Found\t"               => ','
  "\u{feff}\"a;b;c\",Found"    => ','
  `"a "";b;"" c",Found`        => ','
  `"Place";"Rock";Tide,m`      => ';'
  "\r\n \r\nTide|Found\n1,2,3" => '|'
  "\"Tide\"\t\"Found\"\n1,5"   => '\t'
  "\";Tide;Found\n5\",a,b,c,d" => ';'
  "Tide;\"\n5\",a,b,c,d"       => ';'
  `";Found;"`                  => ';'
  `"|x|",Found`                => ','
  `Found,"|x|"`                => ','
}
