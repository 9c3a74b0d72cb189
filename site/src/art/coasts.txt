Americas -168,66 -162,70 -156,71 -141,70 -128,70 -115,68 -96,68 -94,72 -88,68 -82,69 -87,64 -94,60 -92,57 -82,55 -80,51 -77,56 -78,62 -70,61 -68,58 -64,60 -56,53 -60,50 -67,49 -61,46 -70,43 -76,37 -76,35 -81,31 -80,25 -84,30 -90,29 -97,28 -97,21 -94,18 -90,21 -87,21 -88,16 -83,15 -83,10 -77,8 -72,12 -62,11 -57,6 -52,5 -50,0 -40,-3 -35,-6 -35,-9 -39,-13 -41,-22 -48,-26 -49,-29 -54,-35 -58,-34 -57,-38 -62,-39 -67,-46 -66,-48 -69,-51 -65,-55 -71,-55 -75,-51 -74,-43 -71,-31 -70,-19 -76,-14 -81,-6 -80,0 -77,4 -78,8 -81,7 -86,11 -88,13 -94,16 -97,16 -105,20 -106,23 -113,31 -115,31 -109,23 -114,27 -118,34 -121,35 -124,40 -124,48 -131,55 -138,59 -147,61 -154,58 -165,54 -158,58 -165,61 -161,65
Eurasia -9,37 -9,43 -2,43 -1,46 -5,48 2,51 8,54 8,57 11,57 11,54 20,54 22,57 24,59 30,60 22,60 21,63 25,65 22,66 17,62 19,60 16,56 13,55 11,59 6,58 5,62 13,66 18,70 28,71 41,67 34,66 37,64 44,67 60,69 68,68 69,73 80,72 88,75 104,78 113,75 111,73 128,73 131,71 141,73 160,70 180,69 180,65 177,62 164,60 162,55 157,51 156,57 162,62 153,59 143,59 136,55 141,53 139,47 132,43 128,40 129,35 126,35 125,40 118,39 122,37 119,35 122,30 118,24 110,21 106,20 109,15 109,12 105,9 100,13 99,10 103,5 104,1 101,3 98,8 97,17 94,16 91,23 87,21 80,15 80,10 77,8 73,17 72,21 67,25 57,26 51,28 48,30 51,24 56,26 60,22 55,17 44,13 39,21 34,29 36,37 28,37 26,40 23,40 23,37 19,42 13,46 12,44 18,40 16,38 15,40 9,44 3,43 0,39 -2,37 -6,36
Africa -6,36 -10,30 -17,21 -17,14 -13,8 -8,4 4,6 9,4 9,-1 13,-9 12,-18 15,-27 18,-34 20,-35 27,-34 33,-27 35,-24 35,-20 41,-15 39,-6 42,-1 48,5 51,12 44,11 38,18 32,31 21,33 19,30 10,34 11,37 2,37
Australia 114,-22 115,-34 118,-35 124,-33 131,-31 138,-35 141,-38 147,-39 150,-37 154,-28 151,-23 146,-19 142,-11 140,-18 135,-15 137,-12 131,-12 129,-15 126,-14 121,-19
Greenland -73,78 -60,82 -30,83 -19,78 -22,70 -40,65 -43,60 -49,61 -54,68 -58,75
Baffin -90,73 -79,73 -68,70 -62,66 -66,62 -78,64 -73,68 -80,70 -88,70
Victoria -125,72 -120,75 -105,73 -101,69 -114,69
Ellesmere -118,76 -95,80 -70,83 -80,75 -100,75
Iceland -24,66 -15,66.5 -13,65 -19,63 -23,64
Britain -5,50 1,51 2,53 -2,56 -3,59 -6,58 -5,55 -3,54
Ireland -10,52 -6,52 -6,55 -10,54
Cuba -85,22 -81,23.5 -74,20 -78,20
Hispaniola -74,18 -72,20 -68,18.5
Madagascar 49,-12 50,-16 47,-25 44,-25 44,-17
Lanka 80,10 82,7 80,6
Japan 130,32 131,35 137,37 140,41 142,45 145,43 142,41 141,35 135,33
Philippines 120,18 122,18 126,7 123,7 120,14
Sumatra 95,6 98,4 106,-3 105,-6 101,-3
Java 105,-7 107,-6 116,-8 114,-9
Borneo 109,1 117,7 119,5 116,-4 110,-3
Sulawesi 120,1 125,1 121,-1 123,-5 119,-5
Papua 131,-1 141,-3 146,-5 150,-10 144,-8 139,-8 137,-5
Tasmania 144.5,-41 148.5,-41 147,-44
Aotearoa 173,-35 178,-38 175,-42 171,-46 167,-46 174,-40
Antarctica -180,-90 -180,-78 -140,-75 -100,-73 -75,-72 -66,-67 -58,-63 -62,-70 -58,-76 -35,-78 -12,-71 30,-70 55,-66 72,-69 90,-66 135,-66 170,-71 165,-77 180,-78 180,-90
