{"seed":918273645,"moves":[
{"seal":{"work":"bloodlines","housing":"stilts","shell":"need"}},{"draw":1},
{"choose":{"trade":"reader"}},{"choose":{"home":"crown"}},
{"choose":{"pursuit":"voyage"}},{"choose":{"plan":"row"}},"go_on",
{"seal":{"work":"exams","housing":"market","shell":"guilds"}},{"draw":17},
{"choose":{"trade":"scraper"}},{"choose":{"home":"rim"}},
{"choose":{"pursuit":"toil"}},{"choose":{"plan":"stay"}},"go_on",
{"seal":{"work":"exams","housing":"hearths","shell":"need"}},{"draw":12},
{"choose":{"trade":"scraper"}},{"choose":{"home":"rim"}},
{"choose":{"pursuit":"feast"}},{"choose":{"plan":"stay"}},"go_on",
{"seal":{"work":"fees","housing":"stilts","shell":"urn"}},{"draw":1},
{"choose":{"trade":"wright"}},{"choose":{"home":"lanes"}},
{"choose":{"pursuit":"boat"}},{"choose":{"plan":"sail"}},"go_on",
{"seal":{"work":"exams","housing":"rooms","shell":"tickets"}},{"draw":0},
{"choose":{"trade":"scraper"}},{"choose":{"home":"rim"}},
{"choose":{"pursuit":"toil"}},{"choose":{"plan":"climb"}},"go_on"]}

Rafi Highwater | boy #765030466 water horizon crown reader 12 | reader crown voyage stay | lived | 23
Vik Nacre (you) | boy #278434568 numbers company crown reader 12 | reader crown voyage row | rescued by Fen Skerry | 21
Kofi Vane | boy #867385518 numbers company crown wright 9 | wright crown feast stay | lived | 21
Ivo Keel | frail boy #178327486 numbers courage terraces wright 6 | wright terraces feast stay | lived | 17
Greta Marlin | girl #66428743 water calling terraces wright 6 | wright terraces feast stay | lived | 17
Bram Sable | boy #134172664 numbers company terraces wright 6 | wright terraces feast stay | lived | 21
Tane Corrie | frail boy #352939599 water view terraces diver 4 | scraper lanes toil climb | lived | 10
Lio Fathom | girl #552547674 water view terraces diver 4 | diver terraces feast stay | lived | 20
Emeka Tarr | frail boy #537175456 water calling lanes diver 2 | scraper rim toil climb | lived | 9
Sefa Limpet | girl #427519576 numbers horizon lanes diver 2 | diver lanes voyage stay | lived | 17
Zeno Reed | boy #815500402 hands horizon lanes diver 2 | diver lanes voyage stay | lived | 17
Oona Cockle | girl #580002036 water view lanes diver 2 | diver terraces toil stay | lived | 20
Dessa Sprat | girl #15287663 hands view lanes scraper 1 | scraper lanes toil stay | lived | 10
Joss Oakum | boy #656899516 numbers courage lanes scraper 1 | scraper lanes toil row | lived | 16
Mateo Weir | boy #821900651 hands calling lanes scraper 1 | scraper lanes toil stay | lived | 10
Cora Dulse | frail girl #52596532 hands company rim scraper 0 | scraper rim feast climb | lived | 14
Ulric Wrack | boy #102237816 hands horizon rim scraper 0 | scraper rim toil stay | lived | 9
Wren Gull | girl #434945545 numbers company rim scraper 0 | scraper rim feast stay | rescued by Joss Oakum | 14
Pell Brine | boy #430315199 hands calling rim scraper 0 | scraper lanes toil stay | lived | 10
Nils Silt | boy #376704627 numbers view rim scraper 0 | scraper rim toil climb | lived | 9
Hale Winkle | boy #510386051 water calling rim scraper 0 | scraper rim toil stay | lived | 9
Yusuf Eddy | boy #267940613 water courage rim scraper 0 | scraper rim toil row | lived | 13
Ada Shoal | girl #260249344 hands horizon rim scraper 0 | scraper rim toil climb | lived | 9
Fen Skerry | girl #446223198 hands courage rim scraper 0 | scraper rim toil row | lived | 15
Ulric Highwater | frail boy #358810003 water horizon crown reader 5 | scraper lanes toil stay | lived | 14
Pia Nacre | girl #693482233 numbers courage crown reader 6 | reader crown feast row | lived | 26
Finn Vane | boy #132386782 numbers calling crown wright 4 | scraper lanes toil stay | lived | 14
Vesna Keel | girl #546016539 numbers horizon terraces wright 4 | scraper lanes toil stay | lived | 14
Tane Marlin | boy #669844120 numbers calling terraces wright 4 | scraper lanes toil stay | lived | 14
Hale Sable | boy #498761779 water company terraces wright 4 | diver terraces feast stay | lived | 22
Dessa Corrie | girl #30021032 numbers horizon lanes scraper 2 | scraper lanes toil stay | lived | 13
Isla Fathom | girl #94115796 water courage terraces diver 3 | diver terraces feast row | lived | 24
Rafi Tarr | boy #195774964 water view rim scraper 2 | diver terraces feast stay | lived | 22
Joss Limpet | boy #662298266 numbers view lanes diver 0 | scraper rim toil stay | lived | 10
Nils Reed | boy #858200434 water view lanes diver 0 | scraper rim toil stay | lived | 10
Edda Cockle | frail girl #327412383 hands courage terraces diver 6 | wright crown feast stay | lived | 20
Yara Sprat | girl #965148536 numbers company lanes scraper 2 | reader crown feast stay | lived | 24
Soren Oakum | boy #415535985 hands view lanes scraper 2 | wright terraces feast stay | lived | 23
Oona Weir | girl #962795936 water company lanes scraper 2 | diver terraces feast stay | lived | 22
Ada Dulse | girl #656534283 hands company rim scraper 0 | scraper rim feast stay | rescued by Mateo Wrack | 14
Mateo Wrack | boy #800833139 numbers courage rim scraper 2 | scraper lanes toil row | lived | 19
Cai Gull (you) | boy #114320302 hands horizon rim scraper 0 | scraper rim toil stay | rescued by Isla Fathom | 10
Greta Brine | girl #52006990 hands company lanes scraper 2 | wright terraces feast stay | lived | 23
Bram Silt | boy #714402408 water view rim scraper 2 | diver crown toil stay | lived | 22
Zola Winkle | frail girl #666111445 hands calling rim scraper 2 | scraper lanes toil stay | lived | 13
Lev Eddy | boy #181386213 water calling rim scraper 2 | diver lanes feast stay | lived | 22
Wim Shoal | frail boy #225039999 hands calling rim scraper 2 | wright terraces feast stay | lived | 23
Kofi Skerry | boy #472760242 hands horizon rim scraper 2 | scraper lanes toil stay | lived | 13
Anselm Highwater | boy #598246427 hands view lanes scraper 5 | scraper lanes toil stay | lived | 12
Sefa Nacre | girl #112040490 hands company crown reader 6 | wright crown feast stay | lived | 25
Runa Vane | frail girl #602416027 numbers horizon lanes scraper 4 | scraper lanes voyage climb | lived | 17
Lev Keel | frail boy #291052608 hands courage lanes scraper 4 | wright lanes boat sail | lived | 18
Vik Marlin | frail boy #971474396 water calling lanes scraper 4 | scraper lanes boat sail | lived | 11
Tane Sable | boy #567369710 hands company terraces diver 4 | scraper terraces feast stay | lived | 18
Pell Corrie | frail boy #906407062 numbers company lanes scraper 3 | scraper lanes feast climb | lived | 16
Zeno Fathom | frail boy #512868875 numbers company terraces diver 3 | reader terraces feast stay | lived | 24
Orin Tarr | frail boy #639135746 numbers horizon terraces diver 3 | scraper terraces toil stay | lived | 14
Bryn Limpet | frail girl #7626667 water calling rim scraper 3 | scraper rim boat sail | lived | 10
Hale Reed | frail boy #168212409 hands company rim scraper 3 | wright rim feast climb | lived | 20
Isla Cockle | girl #284585139 hands view crown wright 4 | scraper crown toil stay | lived | 19
Dov Sprat (you) | boy #599810890 water view crown reader 4 | scraper rim feast stay | rescued by Edda Oakum | 10
Edda Oakum | girl #482154867 numbers courage terraces wright 4 | scraper terraces toil row | lived | 20
Juno Weir | girl #526598623 hands calling terraces diver 3 | wright terraces feast stay | lived | 23
Kaia Dulse | girl #303269288 water view rim scraper 0 | diver rim feast climb | lived | 14
Fen Wrack | girl #732867030 water horizon lanes scraper 3 | diver lanes voyage stay | lived | 20
Mateo Gull | boy #395179765 numbers horizon rim scraper 3 | scraper rim boat sail | lived | 10
Ulric Brine | frail boy #444019086 water horizon terraces wright 4 | scraper terraces voyage stay | lived | 18
Goro Silt | boy #283213276 water courage crown diver 4 | diver crown feast row | lived | 25
Yara Winkle | frail girl #390521124 hands view lanes scraper 3 | scraper lanes boat sail | lived | 11
Cora Eddy | girl #721508016 water calling lanes diver 4 | diver lanes feast stay | lived | 19
Nuala Shoal | girl #161713459 numbers courage terraces wright 4 | scraper terraces toil row | rescued by Goro Silt | 18
Wim Skerry | boy #283722632 numbers calling lanes scraper 3 | reader lanes boat sail | lived | 22
Dov Highwater | boy #650116285 hands calling lanes scraper 3 | diver lanes toil stay | lived | 12
Pia Nacre (you) | girl #611018102 hands view crown wright 7 | wright lanes boat sail | lived | 16
Finn Vane | boy #478895700 numbers horizon lanes scraper 0 | scraper rim toil stay | lived | 9
Cora Keel | girl #28775807 hands company lanes wright 6 | wright terraces feast stay | lived | 21
Tamsin Marlin | girl #480101929 numbers view lanes scraper 0 | scraper rim toil climb | lived | 9
Uma Sable | frail girl #186131932 water courage terraces scraper 2 | scraper rim toil stay | rescued by Zola Oakum | 9
Ada Corrie | girl #480438027 water horizon lanes scraper 1 | diver lanes voyage stay | lived | 18
Nils Fathom | boy #829205322 water view terraces reader 7 | diver terraces feast stay | lived | 20
Lio Tarr | girl #183717935 water calling terraces scraper 5 | diver terraces feast stay | lived | 20
Sefa Limpet | frail girl #982201755 numbers courage rim scraper 0 | scraper rim toil climb | lived | 9
Ivo Reed | boy #371335227 numbers company rim wright 3 | diver lanes feast stay | lived | 17
Greta Cockle | girl #814203011 hands company crown scraper 5 | wright terraces feast stay | lived | 21
Mateo Sprat | boy #595824877 hands view rim scraper 1 | scraper rim toil stay | drowned | 0
Zola Oakum | girl #787480102 water courage terraces scraper 5 | diver lanes feast row | lived | 20
Vesna Weir | girl #974995338 numbers company terraces wright 5 | wright lanes feast stay | lived | 18
Hale Dulse | boy #820064195 water courage rim diver 1 | scraper rim toil row | lived | 15
Yara Wrack | frail girl #98049425 numbers calling lanes diver 1 | scraper rim toil climb | lived | 9
Runa Gull | girl #868675249 hands horizon rim scraper 0 | scraper rim toil stay | rescued by Hale Dulse | 9
Edda Brine | girl #629434456 numbers horizon terraces scraper 0 | scraper rim toil climb | lived | 9
Juno Silt | frail girl #832297170 numbers calling crown diver 5 | wright crown toil stay | lived | 15
Bram Winkle | boy #247366485 hands company lanes scraper 0 | scraper rim feast climb | lived | 14
Kaia Eddy | girl #594630919 water view lanes diver 2 | diver crown toil stay | lived | 19
Oona Shoal | girl #523039226 water calling terraces scraper 5 | diver lanes feast stay | lived | 18
Wim Skerry | boy #885940939 hands horizon lanes reader 6 | wright terraces voyage stay | lived | 21
Kofi Highwater (you) | boy #669985901 hands horizon lanes diver 3 | scraper rim toil climb | lived | 8
Ada Nacre | girl #310388232 numbers company lanes wright 5 | scraper lanes feast stay | drowned | 7
Tamsin Vane | girl #789001891 numbers courage rim scraper 2 | scraper lanes toil climb | lived | 9
Fen Keel | girl #960994911 numbers horizon terraces wright 3 | scraper terraces toil climb | lived | 10
Bryn Marlin | frail girl #468721797 water view rim scraper 2 | scraper terraces toil climb | lived | 14
Rafi Sable | boy #139642462 hands calling rim scraper 2 | wright lanes boat sail | lived | 20
Wren Corrie | girl #668772999 water calling lanes diver 0 | diver crown feast stay | lived | 21
Yusuf Fathom | frail boy #731862187 water view terraces diver 4 | scraper terraces boat sail | lived | 15
Joss Tarr | boy #219314005 hands company terraces diver 3 | scraper lanes feast stay | lived | 15
Mateo Limpet | boy #758982506 water company rim scraper 2 | diver terraces feast stay | lived | 19
Vik Reed | boy #514059486 water horizon lanes diver 1 | diver rim voyage stay | drowned | 9
Pia Cockle | girl #41738127 numbers courage terraces wright 3 | scraper terraces toil row | lived | 17
Uma Sprat | girl #211649559 hands courage rim scraper 2 | wright rim boat sail | lived | 15
Hana Oakum | frail girl #605101062 numbers view lanes diver 2 | reader rim boat sail | lived | 15
Emeka Weir | boy #376246999 hands company lanes wright 2 | wright lanes feast climb | lived | 18
Zola Dulse | girl #927883091 hands horizon rim scraper 2 | scraper crown toil stay | lived | 14
Dessa Wrack | girl #801183263 water view rim scraper 2 | diver lanes feast climb | lived | 13
Lev Gull | boy #541251066 numbers view rim scraper 2 | scraper crown toil stay | lived | 18
Orin Brine | frail boy #617447784 hands horizon rim scraper 2 | scraper rim toil climb | lived | 8
Cora Silt | girl #412497848 numbers calling crown wright 3 | reader rim boat sail | lived | 20
Greta Winkle | frail girl #36227389 hands calling rim scraper 0 | wright rim boat sail | lived | 18
Ivo Eddy | boy #853365678 numbers company crown diver 3 | scraper rim feast stay | rescued by Pia Cockle | 14
Soren Shoal | boy #204260087 water calling lanes diver 2 | diver rim boat sail | lived | 16
Nuala Skerry | girl #580794474 water courage terraces wright 1 | diver lanes feast row | drowned | 9
