// The places where cats live. A sunbeam says nothing about longitude, which is only for the map.
import ./sun { Latitude }

pub table City | title: Str     | country: Str    | latitude: Latitude | longitude: Int {
  tromso       | "Tromsø"       | "Norway"        | 70                 | 19
  rovaniemi    | "Rovaniemi"    | "Finland"       | 67                 | 26
  fairbanks    | "Fairbanks"    | "Alaska"        | 65                 | -148
  reykjavik    | "Reykjavík"    | "Iceland"       | 64                 | -22
  torshavn     | "Tórshavn"     | "Faroe Islands" | 62                 | -7
  helsinki     | "Helsinki"     | "Finland"       | 60                 | 25
  riga         | "Riga"         | "Latvia"        | 57                 | 24
  edinburgh    | "Edinburgh"    | "Scotland"      | 56                 | -3
  edmonton     | "Edmonton"     | "Canada"        | 54                 | -113
  amsterdam    | "Amsterdam"    | "Netherlands"   | 52                 | 5
  prague       | "Prague"       | "Czechia"       | 50                 | 14
  ulaanbaatar  | "Ulaanbaatar"  | "Mongolia"      | 48                 | 107
  montreal     | "Montréal"     | "Canada"        | 46                 | -74
  bordeaux     | "Bordeaux"     | "France"        | 45                 | -1
  sapporo      | "Sapporo"      | "Japan"         | 43                 | 141
  istanbul     | "Istanbul"     | "Türkiye"       | 41                 | 29
  lisbon       | "Lisbon"       | "Portugal"      | 39                 | -9
  tunis        | "Tunis"        | "Tunisia"       | 37                 | 10
  kyoto        | "Kyoto"        | "Japan"         | 35                 | 136
  marrakesh    | "Marrakesh"    | "Morocco"       | 32                 | -8
  new_orleans  | "New Orleans"  | "United States" | 30                 | -90
  kathmandu    | "Kathmandu"    | "Nepal"         | 28                 | 85
  luxor        | "Luxor"        | "Egypt"         | 26                 | 33
  havana       | "Havana"       | "Cuba"          | 23                 | -82
  hanoi        | "Hanoi"        | "Vietnam"       | 21                 | 106
  mumbai       | "Mumbai"       | "India"         | 19                 | 73
  oaxaca       | "Oaxaca"       | "Mexico"        | 17                 | -97
  dakar        | "Dakar"        | "Senegal"       | 15                 | -17
  bengaluru    | "Bengaluru"    | "India"         | 13                 | 78
  cartagena    | "Cartagena"    | "Colombia"      | 10                 | -76
  addis_ababa  | "Addis Ababa"  | "Ethiopia"      | 9                  | 39
  accra        | "Accra"        | "Ghana"         | 6                  | 0
  kuala_lumpur | "Kuala Lumpur" | "Malaysia"      | 3                  | 102
  quito        | "Quito"        | "Ecuador"       | 0                  | -78
  kigali       | "Kigali"       | "Rwanda"        | -2                 | 30
  manaus       | "Manaus"       | "Brazil"        | -3                 | -60
  zanzibar     | "Zanzibar"     | "Tanzania"      | -6                 | 39
  yogyakarta   | "Yogyakarta"   | "Indonesia"     | -8                 | 110
  darwin       | "Darwin"       | "Australia"     | -12                | 131
  cusco        | "Cusco"        | "Peru"          | -14                | -72
  brasilia     | "Brasília"     | "Brazil"        | -16                | -48
  suva         | "Suva"         | "Fiji"          | -18                | 178
  antananarivo | "Antananarivo" | "Madagascar"    | -19                | 48
  noumea       | "Nouméa"       | "New Caledonia" | -22                | 166
  windhoek     | "Windhoek"     | "Namibia"       | -23                | 17
  asuncion     | "Asunción"     | "Paraguay"      | -25                | -58
  brisbane     | "Brisbane"     | "Australia"     | -27                | 153
  durban       | "Durban"       | "South Africa"  | -30                | 31
  perth        | "Perth"        | "Australia"     | -32                | 116
  valparaiso   | "Valparaíso"   | "Chile"         | -33                | -72
  cape_town    | "Cape Town"    | "South Africa"  | -34                | 18
  buenos_aires | "Buenos Aires" | "Argentina"     | -35                | -58
  melbourne    | "Melbourne"    | "Australia"     | -38                | 145
  wellington   | "Wellington"   | "New Zealand"   | -41                | 175
  hobart       | "Hobart"       | "Australia"     | -43                | 147
  dunedin      | "Dunedin"      | "New Zealand"   | -46                | 171
  el_calafate  | "El Calafate"  | "Argentina"     | -50                | -72
  punta_arenas | "Punta Arenas" | "Chile"         | -53                | -71
  ushuaia      | "Ushuaia"      | "Argentina"     | -55                | -68
}

pub fn nearest_city(latitude: Latitude) -> City {
  City.all.min_by(city => (city.latitude - latitude).abs()) else panic("there are no cities")
}

expect nearest_city(39) == :lisbon and nearest_city(-11) == :darwin
expect nearest_city(-70) == :ushuaia
