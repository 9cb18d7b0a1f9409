SKU,Name,Category,Brand,Width,Depth,Height,Material,Seat type,Seats,Shape,Shelves,Bulb type,Power,Weather rating,Length,Fiber
SE-101,Harbor sofa,Seating,Alder & Co,212,92,84,Fabric,Sofa,3
SE-102,Harbor loveseat,Seating,Alder & Co,156,92,84,Fabric,Sofa,2
SE-103,Marlow chesterfield,Seating,Fenwick,228,96,76,Leather,Sofa,3
SE-104,Dune corner sofa,Seating,Norrland,284,168,80,Fabric,Sofa,5
SE-105,Pico sofa bed,Seating,Norrland,188,,82,Fabric,Sofa,2
SE-106,Wren armchair,Seating,Alder & Co,78,82,88,Fabric,Armchair,1
SE-107,Marlow club chair,Seating,Fenwick,92,90,76,Leather,Armchair,1
SE-108,Cove lounge chair,Seating,Casa Lume,70,78,74,Rattan,Armchair,1,,,,,Sheltered
SE-109,Heron wing chair,Seating,Fenwick,82,86,108,Fabric,Armchair,1
SE-110,Spindle chair,Seating,Alder & Co,46,50,86,Oak,Dining chair,1
SE-111,Bistro chair,Seating,Casa Lume,42,48,84,Steel,Dining chair,1,,,,,All-weather
SE-112,Cane-back chair,Seating,Casa Lume,47,52,82,Rattan,Dining chair,1
SE-113,Ladder-back chair,Seating,Norrland,44,49,94,Pine,Dining chair,1
SE-114,Elbow chair,Seating,Fenwick,54,51,75,Walnut,Dining chair,1
SE-115,Perch bar stool,Seating,Norrland,38,38,76,Steel,Stool,1
SE-116,Milking stool,Seating,Alder & Co,32,32,42,Oak,Stool,1
SE-117,Saddle stool,Seating,Fenwick,44,34,66,Walnut,Stool,1
SE-118,Step stool,Seating,Norrland,40,36,50,Bamboo,Stool,1
TA-201,Harvest table,Tables,Alder & Co,220,95,75,Oak,,,Rectangular
TA-202,Tulip table,Tables,Casa Lume,110,110,74,Steel,,,Round
TA-203,Pebble coffee table,Tables,Fenwick,120,65,38,Walnut,,,Oval
TA-204,Nook side table,Tables,Norrland,45,45,52,Pine,,,Round
TA-205,Hallway console,Tables,Alder & Co,130,35,80,Oak
DE-301,Scribe desk,Desks,Fenwick,140,65,75,Walnut,,,Rectangular
DE-302,Rise standing desk,Desks,Norrland,160,80,118,Steel,,,Rectangular
DE-303,Trestle desk,Desks,Alder & Co,150,70,74,Oak,,,Rectangular
DE-304,Little scholar desk,Desks,Norrland,80,50,58,Pine,,,Rectangular
ST-401,Library bookcase,Storage,Alder & Co,90,32,200,Oak,,,,6
ST-402,Low sideboard,Storage,Fenwick,180,45,70,Walnut,,,,2
ST-403,Locker cabinet,Storage,Norrland,60,45,150,Steel,,,,4
ST-404,Ladder shelf,Storage,Norrland,64,38,180,Pine,,,,5
ST-405,Woven chest,Storage,Casa Lume,85,45,48,Rattan
TL-501,Mushroom lamp,Table lamps,Casa Lume,25,25,34,Glass,,,,,E14,25,Sheltered
TL-502,Architect lamp,Table lamps,Norrland,18,52,60,Steel,,,,,E27,40
TL-503,Basket lamp,Table lamps,Casa Lume,30,30,42,Rattan,,,,,E27,40,Sheltered
TL-504,Banker's lamp,Table lamps,Fenwick,27,20,38,Glass,,,,,B22,60
TL-505,Clip spot,Table lamps,Norrland,9,14,22,Steel,,,,,GU10,7,Rainproof
TL-506,Turned oak lamp,Table lamps,Alder & Co,28,28,48,Oak,,,,,,40
FL-601,Arc floor lamp,Floor lamps,Casa Lume,40,160,205,Steel,,,,,E27,60
FL-602,Tripod lamp,Floor lamps,Fenwick,58,58,150,Walnut,,,,,E27,60
FL-603,Reading light,Floor lamps,Norrland,24,40,135,Steel,,,,,GU10,7
FL-604,Reed column lamp,Floor lamps,Casa Lume,32,32,128,Rattan,,,,,E27,40,Sheltered
PA-701,Plantation bench,Patio,Alder & Co,60,24,36,Teak,,3,,,,,All-weather
PA-702,Steamer lounger,Patio,Alder & Co,24,62,38,Teak,,1,,,,,All-weather
PA-703,Café table,Patio,Casa Lume,24,24,28,Steel,,,Round,,,,Rainproof
PA-704,Hanging egg chair,Patio,Casa Lume,38,30,76,Rattan,,1,,,,,Sheltered
PA-705,Potting table,Patio,Norrland,44,20,36,Teak,,,Rectangular
GL-801,Path bollard,Garden lights,Norrland,4,4,24,Steel,,,,,GU10,5,All-weather
GL-802,Storm lantern,Garden lights,Fenwick,8,8,16,Glass,,,,,E27,15,Rainproof
GL-803,Solar globe,Garden lights,Casa Lume,12,12,12,Glass,,,,,Built-in LED,2,All-weather
GL-804,Porch pendant,Garden lights,Casa Lume,16,16,14,Rattan,,,,,E27,40,Sheltered
RU-901,Berber rug,Rugs,Casa Lume,2,,,,,,,,,,,3,Wool
RU-902,Hall runner,Rugs,Norrland,0.8,,,,,,,,,,,2.5,Jute
RU-903,Striped flatweave,Rugs,Norrland,1.4,,,,,,,,,,,2,Cotton
RU-904,Hearth rug,Rugs,,0.7,,,,,,,,,,,1.2,Wool
