{"seed":7,"moves":[
{"seal":{"work":"bloodlines","housing":"hearths","shell":"guilds"}},{"draw":20},
{"choose":{"trade":"scraper"}},{"choose":{"home":"rim"}},
{"choose":{"pursuit":"toil"}},{"choose":{"plan":"stay"}},"go_on",
{"seal":{"work":"purse","housing":"rooms","shell":"urn"}},{"draw":0},
{"choose":{"trade":"wright"}},{"choose":{"home":"rim"}},
{"choose":{"pursuit":"feast"}},{"choose":{"plan":"stay"}},"go_on",
{"seal":{"work":"fees","housing":"market","shell":"tickets"}},{"draw":23},
{"choose":{"trade":"diver"}},{"choose":{"home":"lanes"}},
{"choose":{"pursuit":"feast"}},{"choose":{"plan":"stay"}},"go_on",
{"seal":{"work":"purse","housing":"rooms","shell":"urn"}},{"draw":9},
{"choose":{"trade":"scraper"}},{"choose":{"home":"terraces"}},
{"choose":{"pursuit":"toil"}},{"choose":{"plan":"stay"}},"go_on",
{"seal":{"work":"bloodlines","housing":"hearths","shell":"guilds"}},{"draw":4},
{"choose":{"trade":"scraper"}},{"choose":{"home":"lanes"}},
{"choose":{"pursuit":"toil"}},{"choose":{"plan":"stay"}},"go_on"]}

Pia Highwater | girl #424550967 numbers courage crown reader 12 | reader crown voyage row | lived | 28
Nils Nacre | boy #69637048 numbers company crown reader 12 | reader crown feast stay | lived | 25
Wim Vane | boy #349091161 water horizon crown wright 9 | wright crown voyage stay | lived | 25
Kaia Keel | girl #899481250 water calling terraces wright 6 | wright terraces voyage stay | lived | 19
Isla Marlin | girl #571421889 water view terraces wright 6 | wright terraces voyage stay | lived | 23
Anselm Sable | boy #964189858 numbers view terraces wright 6 | wright terraces voyage stay | lived | 23
Dessa Corrie | girl #448249522 numbers courage terraces diver 4 | diver terraces feast row | lived | 23
Orin Fathom | boy #142442312 hands company terraces diver 4 | diver terraces feast stay | lived | 21
Finn Tarr | boy #713548841 numbers view lanes diver 2 | diver lanes feast climb | lived | 15
Edda Limpet | girl #274720018 hands company lanes diver 2 | diver lanes feast climb | lived | 19
Mateo Reed | boy #271277326 hands calling lanes diver 2 | diver lanes feast climb | lived | 15
Lev Cockle | boy #395517028 hands company lanes diver 2 | diver lanes feast climb | lived | 19
Juno Sprat | girl #908132308 water calling lanes scraper 1 | scraper lanes toil stay | lived | 13
Hale Oakum | boy #626284252 hands company lanes scraper 1 | scraper lanes feast stay | rescued by Yara Dulse | 17
Cai Weir | boy #604718519 hands courage lanes scraper 1 | scraper lanes toil row | lived | 19
Yara Dulse | girl #620098872 water courage rim scraper 0 | scraper rim toil row | lived | 18
Soren Wrack | frail boy #463278944 hands horizon rim scraper 0 | scraper rim toil stay | drowned | 1
Bryn Gull | girl #934764135 hands view rim scraper 0 | scraper rim toil stay | lived | 12
Zola Brine | frail girl #373502050 water calling rim scraper 0 | scraper rim toil stay | rescued by Pia Highwater | 12
Uma Silt | girl #617450848 water horizon rim scraper 0 | scraper rim toil stay | drowned | 1
Vesna Winkle (you) | frail girl #766910189 numbers calling rim scraper 0 | scraper rim toil stay | drowned | 1
Tamsin Eddy | frail girl #572986165 numbers horizon rim scraper 0 | scraper rim toil stay | rescued by Cai Weir | 12
Greta Shoal | girl #265096865 water horizon rim scraper 0 | scraper rim toil stay | rescued by Dessa Corrie | 12
Rafi Skerry | boy #44686195 numbers view rim scraper 0 | scraper rim toil stay | lived | 12
Cai Highwater (you) | boy #666284287 hands company crown reader 11 | wright rim feast stay | lived | 19
Ada Nacre | girl #392757030 water courage crown reader 13 | scraper lanes voyage row | lived | 21
Ivo Vane | boy #70590941 water horizon crown wright 6 | diver lanes voyage stay | lived | 20
Orin Keel | boy #243591957 numbers horizon terraces wright 5 | scraper rim voyage stay | lived | 15
Bryn Marlin | frail girl #932851746 numbers calling terraces wright 5 | reader terraces feast stay | lived | 23
Greta Sable | frail girl #782173179 water horizon terraces wright 5 | scraper crown voyage stay | lived | 19
Yusuf Corrie | boy #693262760 hands calling terraces diver 5 | wright terraces feast stay | lived | 22
Dov Fathom | boy #501167161 numbers view terraces diver 5 | reader crown feast stay | lived | 24
Joss Tarr | boy #949544870 water company lanes diver 4 | scraper rim feast stay | lived | 15
Pia Limpet | girl #777724495 numbers view lanes diver 4 | scraper lanes feast stay | lived | 13
Runa Reed | girl #748175056 numbers courage lanes diver 4 | diver rim feast row | rescued by Ada Nacre | 16
Vesna Cockle | girl #573305390 water calling lanes diver 4 | scraper lanes feast stay | lived | 13
Mira Sprat | girl #129105279 hands courage lanes scraper 5 | diver rim feast row | lived | 16
Fen Oakum | girl #426597673 numbers view lanes scraper 1 | scraper crown toil stay | lived | 18
Uma Weir | girl #683923516 water company lanes scraper 5 | scraper lanes feast stay | lived | 17
Hale Dulse | boy #962723131 hands company rim scraper 4 | diver lanes feast stay | lived | 18
Zola Wrack | girl #250042504 hands view rim scraper 4 | scraper terraces feast stay | lived | 18
Kaia Gull | girl #754872110 hands horizon rim scraper 4 | wright rim voyage climb | lived | 19
Tane Brine | frail boy #48434950 numbers company rim scraper 4 | scraper rim feast stay | rescued by Nuala Shoal | 15
Wim Silt | boy #999659718 water calling rim scraper 4 | diver rim feast stay | lived | 17
Edda Winkle | girl #109141690 water calling rim scraper 4 | scraper terraces feast stay | lived | 14
Lio Eddy | frail girl #489071016 hands horizon rim scraper 4 | wright lanes voyage stay | lived | 20
Nuala Shoal | girl #819030231 hands courage rim scraper 4 | scraper terraces feast row | lived | 20
Sefa Skerry | girl #445713094 numbers view rim scraper 4 | diver rim feast climb | lived | 12
Lio Highwater | girl #905039620 numbers company rim wright 4 | wright terraces feast stay | lived | 22
Ulric Nacre | frail boy #822421382 numbers calling lanes scraper 5 | wright terraces feast stay | lived | 18
Kaia Vane | frail girl #345118284 water view lanes diver 3 | scraper lanes toil climb | lived | 11
Ada Keel | girl #408392792 hands horizon rim scraper 1 | diver lanes voyage stay | lived | 19
Zola Marlin | girl #538689992 numbers courage terraces reader 6 | reader crown feast row | lived | 26
Emeka Sable | boy #936701892 hands company crown scraper 1 | scraper lanes toil stay | lived | 12
Wim Corrie | boy #421743152 hands company terraces wright 5 | wright terraces feast stay | lived | 24
Tane Fathom | frail boy #161855871 hands courage crown reader 6 | wright crown feast stay | lived | 20
Dov Tarr | frail boy #859969413 numbers calling rim scraper 1 | scraper rim toil climb | lived | 8
Bram Limpet | boy #115199598 water view lanes scraper 3 | diver terraces feast stay | lived | 22
Mateo Reed | frail boy #752058686 water horizon rim diver 2 | scraper lanes toil climb | lived | 11
Yusuf Cockle | boy #864452645 water calling lanes scraper 3 | diver terraces feast stay | lived | 22
Isla Sprat | frail girl #124723396 water calling rim diver 2 | scraper lanes toil climb | lived | 11
Orin Oakum | frail boy #528869121 hands horizon crown scraper 5 | wright terraces voyage stay | lived | 23
Cora Weir | girl #721528919 numbers courage lanes scraper 3 | diver crown toil row | lived | 22
Finn Dulse | boy #911229883 water view lanes diver 4 | diver terraces feast stay | lived | 22
Sefa Wrack | girl #579244988 hands view terraces scraper 3 | diver crown toil stay | lived | 20
Pia Gull | girl #27781998 numbers company rim wright 1 | scraper rim feast stay | rescued by Zola Marlin | 14
Vik Brine | frail boy #322736263 water horizon rim scraper 1 | scraper rim toil climb | lived | 8
Joss Silt | frail boy #234159957 water calling rim diver 2 | scraper lanes toil climb | lived | 11
Nils Winkle | boy #470270692 numbers company terraces scraper 3 | wright lanes feast climb | lived | 19
Hale Eddy | frail boy #307536106 hands horizon lanes wright 2 | scraper lanes toil stay | rescued by Cora Weir | 12
Greta Shoal | girl #331131317 hands courage terraces scraper 3 | diver crown toil row | lived | 20
Rafi Skerry (you) | boy #635383633 numbers view rim diver 2 | diver lanes feast stay | lived | 15
Soren Highwater | boy #765562548 water view terraces wright 3 | scraper terraces toil stay | lived | 17
Pell Nacre | boy #75136414 numbers calling terraces wright 3 | reader crown feast stay | lived | 22
Cai Vane | boy #842352832 numbers calling lanes scraper 0 | wright crown toil stay | lived | 15
Lio Keel | girl #74759695 water courage lanes diver 0 | scraper lanes toil climb | lived | 10
Ada Marlin | frail girl #642590389 hands horizon crown reader 3 | scraper lanes boat sail | lived | 10
Hale Sable | boy #642617660 water company lanes scraper 1 | scraper rim feast climb | lived | 14
Zola Corrie | girl #77654703 hands company terraces wright 4 | diver rim feast stay | lived | 15
Bram Fathom | boy #911357466 hands courage crown wright 3 | scraper lanes toil climb | lived | 10
Yara Tarr | girl #926089691 water courage rim scraper 0 | diver rim toil row | lived | 17
Tamsin Limpet (you) | girl #945461357 hands view terraces diver 3 | scraper terraces toil stay | lived | 17
Goro Reed | boy #29112046 hands view lanes scraper 0 | diver lanes toil stay | lived | 11
Edda Cockle | frail girl #648566942 water company terraces diver 3 | wright lanes feast stay | lived | 17
Orin Sprat | boy #668746122 water calling lanes scraper 0 | scraper rim toil stay | lived | 9
Juno Oakum | girl #212676986 water horizon terraces wright 2 | scraper rim toil stay | lived | 9
Wim Weir | frail boy #153347149 numbers horizon crown diver 4 | wright rim boat sail | lived | 12
Dov Dulse | boy #758123949 numbers courage terraces diver 4 | diver terraces toil row | lived | 20
Isla Wrack | girl #957977100 hands company crown diver 4 | scraper terraces feast stay | lived | 17
Mateo Gull | boy #200433425 hands view rim scraper 0 | scraper terraces toil stay | lived | 16
Finn Brine | boy #512239701 numbers calling rim scraper 0 | diver crown toil stay | lived | 14
Ulric Silt | boy #329647053 numbers view lanes scraper 0 | scraper rim toil climb | lived | 9
Runa Winkle | girl #863093266 hands company lanes wright 0 | wright rim feast stay | drowned | 9
Kofi Eddy | boy #274226919 numbers horizon lanes scraper 2 | reader rim voyage stay | rescued by Yara Tarr | 18
Nils Shoal | boy #153871969 numbers calling crown diver 4 | diver lanes toil stay | rescued by Dov Dulse | 12
Vik Skerry | frail boy #567462098 water horizon lanes diver 2 | scraper lanes toil climb | lived | 10
Bryn Highwater | girl #217306395 water view terraces scraper 5 | scraper terraces feast stay | lived | 19
Lio Nacre | girl #379915424 hands courage crown reader 3 | reader crown voyage row | lived | 26
Rafi Vane | frail boy #103205547 hands horizon crown wright 4 | wright crown voyage stay | lived | 25
Zeno Keel | boy #923424978 hands horizon lanes scraper 2 | scraper lanes voyage stay | lived | 17
Hana Marlin (you) | girl #691810585 numbers view lanes scraper 0 | scraper lanes toil stay | drowned | 2
Uma Sable | girl #859149745 hands company rim scraper 0 | scraper rim feast stay | rescued by Lio Nacre | 15
Soren Corrie | boy #628851776 water horizon rim diver 1 | diver rim voyage climb | lived | 19
Dessa Fathom | girl #908278234 numbers courage lanes scraper 2 | scraper lanes boat sail | lived | 11
Greta Tarr | frail girl #702034639 water view rim diver 2 | scraper rim toil stay | drowned | 1
Mateo Limpet | boy #681338148 water view terraces scraper 5 | scraper terraces feast stay | lived | 19
Fen Reed | girl #516284635 hands calling lanes diver 2 | diver lanes feast climb | lived | 15
Nuala Cockle | frail girl #625579803 numbers view lanes wright 1 | wright lanes boat sail | lived | 16
Ada Sprat | frail girl #879462003 numbers company rim scraper 2 | scraper rim feast stay | drowned | 7
Wren Oakum | girl #670527810 hands company rim scraper 2 | scraper rim feast stay | drowned | 7
Tane Weir | boy #950698212 numbers courage rim wright 2 | wright rim boat sail | lived | 15
Kaia Dulse | girl #465291894 water horizon terraces diver 5 | diver terraces voyage climb | lived | 23
Cai Wrack | boy #330022968 hands calling terraces scraper 2 | scraper terraces toil stay | rescued by Edda Brine | 14
Juno Gull | frail girl #547622326 numbers company terraces scraper 3 | scraper terraces feast stay | drowned | 9
Edda Brine | girl #39842399 numbers courage crown diver 3 | diver crown feast row | lived | 24
Orin Silt | boy #869030995 water calling rim scraper 2 | scraper rim boat sail | lived | 10
Pia Winkle | girl #540929293 hands calling rim wright 0 | wright rim boat sail | lived | 20
Yusuf Eddy | boy #843378564 water calling rim reader 0 | reader rim boat sail | lived | 15
Ivo Shoal | boy #209623002 numbers company lanes diver 3 | diver lanes feast climb | lived | 20
Vesna Skerry | girl #926167012 water horizon lanes scraper 2 | scraper lanes voyage stay | lived | 17
