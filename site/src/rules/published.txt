slippers 1 | 103- 102G 101J 104H 105F 106C | right from 103 | HGFJ? | G beside_vacancy, J next_door_to G
slippers 2 | 103C 102J 101- 104F 105D 106I | left from 103 | C?JDI | C next_door_to J, J beside_vacancy
slippers 3 | 103D 102- 101A 104H 105G 106C | right from 103 | HDG?C | A beside_vacancy, D beside_vacancy
slippers 4 | 103- 102L 101F 104B 105K 106I | left from 103 | LBFK? | F farthest_room, L next_door_to F
slippers 5 | 103A 102H 101- 104C 105K 106I | left from 103 | A?HKI | A nearest_room, H next_door_to A, I same_corridor_as C
slippers 6 | 103D 102- 101E 104K 105L 106C | right from 103 | K?LEC | D nearest_room, E farthest_room
slippers 7 | 103D 102K 101L 104C 105- 106B | right from 103 | CDB?L | B even_number, C nearest_room
slippers 8 | 103A 102F 101- 104L 105H 106G | right from 103 | LA?FG | A next_door_to F, F beside_vacancy
slippers 365 | 103E 102G 101F 104B 105- 106K | right from 103 | BE?GF | B even_number, K farthest_room
slippers 999999 | 103- 102B 101E 104A 105I 106J | left from 103 | B?EIJ | B beside_vacancy, E next_door_to B
nightcap 1 | 103H 102F 101- 202J 201E 203I 204K | right from 202, right from 103 | IHJF?E | E last_on 0, F even_number
nightcap 2 | 103H 102- 101F 202E 201G 203B 204K | right from 202, right from 103 | BHEF?G | F beside_vacancy, G right_behind K 0, H beside_vacancy
nightcap 3 | 103F 102J 101C 202B 201I 203K 204- | right from 202, left from 103 | FKJBC? | I queue_of 3 0, K beside_vacancy, K odd_number
nightcap 4 | 103C 102L 101I 202G 201D 203- 204A | left from 202, left from 103 | CGLA?D | A farthest_room, D right_behind A 0
nightcap 5 | 103K 102H 101E 202D 201A 203F 204- | right from 202, right from 103 | FKDHA? | A last_on 0, D same_corridor_as A, F odd_number
nightcap 6 | 103D 102K 101H 202A 201J 203- 204L | left from 202, right from 103 | ADLK?H | A queue_of 3 0, L even_number
nightcap 7 | 103G 102- 101F 202E 201A 203J 204C | right from 202, left from 103 | ?JFECA | F beside_vacancy, G beside_vacancy, J queue_of 4 0
nightcap 8 | 103- 102F 101A 202L 201K 203I 204D | right from 202, left from 103 | FIA?DK | F even_number, K right_behind D 0
nightcap 365 | 103G 102H 101L 202D 201B 203- 204E | left from 202, right from 103 | DGE?BL | B last_on 0, E farthest_room
nightcap 999999 | 103B 102F 101J 202G 201D 203- 204C | right from 202, left from 103 | BCFGJ? | C queue_of 3 0, C farthest_room
seagull 1 | 202H 201D 203- 204E 205- 101K 102A 103B | right from 202, left from 202 | EK?AD? | D last_on 0, D same_corridor_as H, E even_number
seagull 2 | 202- 201I 203- 204J 205E 101B 102C 103A | left from 202, right from 202 | BI??AE | E next_door_to J, I farthest_room, J right_behind I 0, J beside_vacancy
seagull 3 | 202C 201I 203F 204- 205- 101A 102H 103D | right from 202, right from 202 | AF?C?I | C right_behind F 0, C vacancies_in_corridor 0, D on_floor 1, F beside_vacancy, F nearest_room, H next_door_to A
seagull 4 | 202K 201H 203B 204E 205G 101- 102- 103A | left from 202, left from 202 | ?A?HEG | A farthest_room, H next_door_to K, K queue_of 5 0
seagull 5 | 202E 201K 203F 204- 205J 101- 102D 103G | right from 202, left from 202 | ?DEG?K | D even_number, F beside_vacancy, F odd_number, J right_behind E 0, K last_on 0
seagull 6 | 202A 201D 203H 204- 205B 101C 102I 103- | left from 202, left from 202 | ACHI?? | B same_corridor_as H, C odd_number, D queue_of 4 0, H beside_vacancy, H nearest_room, I next_door_to C
seagull 7 | 202D 201- 203- 204G 205J 101H 102L 103I | right from 202, right from 202 | HGL??J | D even_number, G next_door_to J, J right_behind D 0, J farthest_room
seagull 8 | 202L 201- 203D 204J 205I 101- 102F 103B | left from 202, left from 202 | LFDB?? | B odd_number, D next_door_to J, F next_door_to B, I last_on 0, L even_number
seagull 365 | 202A 201C 203- 204E 205K 101D 102B 103- | left from 202, left from 202 | ?DEBC? | B beside_vacancy, D next_door_to B, E even_number, K last_on 0
seagull 999999 | 202G 201C 203- 204F 205L 101K 102- 103I | right from 202, left from 202 | ?K?ILC | F even_number, G right_behind F 0, I odd_number, K nearest_room
marmalade 1 | 104K 103C 102- 101H 203E 202L 201I 204- 205G 206A | left from 203, left from 104 | KECG??A? | C odd_number, G beside_vacancy, G next_door_to A, H farthest_room, I last_on 0
marmalade 2 | 104- 103I 102K 101- 203A 202G 201D 204C 205H 206F | left from 203, left from 104 | I??CGH?F | C right_behind A 0, G next_door_to A, I odd_number, K even_number
marmalade 3 | 104- 103C 102I 101- 203K 202L 201B 204D 205H 206A | left from 203, right from 104 | K??ILH?A | A last_on 0, C odd_number, I even_number, L next_door_to B
marmalade 4 | 104I 103B 102H 101A 203J 202G 201- 204C 205- 206E | left from 203, right from 104 | JI??G?EA | B out_before H, C queue_of 4 0, E beside_vacancy, E farthest_room, G even_number
marmalade 5 | 104- 103D 102C 101L 203H 202- 201G 204K 205B 206A | left from 203, right from 104 | HDKC??B? | B right_behind G 0, C even_number, D next_door_to C, G beside_vacancy, H beside_vacancy, L odd_number
marmalade 6 | 104B 103G 102I 101- 203J 202D 201A 204- 205H 206K | right from 203, left from 104 | BH?J?K?A | G odd_number, G next_door_to I, H odd_number, J out_before I, K queue_of 5 0
marmalade 7 | 104K 103L 102H 101E 203- 202B 201- 204I 205J 206G | left from 203, right from 104 | B??LJH?E | B even_number, G farthest_room, I same_corridor_as J, J right_behind I 0
marmalade 8 | 104G 103H 102L 101- 203- 202E 201B 204F 205K 206J | left from 203, right from 104 | EGFH??K? | B next_door_to E, E beside_vacancy, H odd_number, J last_on 0, L next_door_to H
marmalade 365 | 104- 103A 102D 101L 203C 202F 201- 204K 205B 206I | left from 203, right from 104 | ??KD?LBI | A beside_vacancy, A next_door_to D, B higher_than L, C nearest_room, F even_number, I last_on 0, K vacancies_in_corridor 0
marmalade 999999 | 104F 103E 102J 101K 203H 202G 201- 204C 205- 206D | right from 203, right from 104 | C?HE??GK | C beside_vacancy, D out_before J, D beside_vacancy, G right_behind D 0, G even_number, K on_floor 1
gables 1 | 202D 201- 203F 204- 205E 208L 207C 206- 209H 210K | left from 202, right from 208, left from 202 | ?HFL?K? | C right_behind K 1, C odd_number, D beside_vacancy, D even_number, E last_on 0, F nearest_room, F beside_vacancy
gables 2 | 202H 201- 203C 204- 205F 208K 207I 206- 209B 210D | left from 202, left from 208, left from 202 | ?K?B?ID | B next_door_to D, C nearest_room, F last_on 0, F farthest_room, H beside_vacancy, H even_number, I right_behind B 1, I odd_number, K out_before C
gables 3 | 202K 201B 203- 204F 205A 208- 207- 206H 209D 210C | left from 202, left from 208, left from 202 | KH?D??A | A last_on 0, C right_behind D 1, F even_number, H farthest_room, K next_door_to B
gables 4 | 202- 201A 203H 204B 205E 208- 207J 206F 209- 210G | left from 202, right from 208, left from 202 | ??H?BFE | A odd_number, E last_on 0, F even_number, F next_door_to J, G farthest_room, J right_behind G 1
gables 5 | 202K 201L 203- 204- 205H 208F 207- 206C 209B 210D | left from 202, left from 208, right from 202 | ?KB?CL? | C right_behind B 1, F nearest_room, F beside_vacancy, H queue_of 3 0, H farthest_room
gables 6 | 202K 201I 203D 204E 205B 208C 207- 206- 209G 210- | right from 202, left from 208, right from 202 | ??G?EIB | B last_on 0, C vacancies_in_corridor 2, C nearest_room, D out_before K, E next_door_to B, G right_behind C 1, G odd_number
gables 7 | 202E 201K 203- 204A 205G 208- 207J 206I 209- 210L | right from 202, left from 208, right from 202 | J??EIG? | A next_door_to G, G farthest_room, J odd_number, K right_behind G 0, L queue_of 3 1, L even_number
gables 8 | 202E 201A 203I 204K 205H 208L 207F 206- 209- 210- | left from 202, right from 208, left from 202 | ?LI?A?H | F last_on 1, F odd_number, H right_behind K 0, L same_corridor_as F
gables 365 | 202A 201- 203L 204- 205D 208- 207F 206C 209H 210B | right from 202, right from 208, left from 202 | L?AF??C | A even_number, C right_behind B 1, D last_on 0, D farthest_room, F odd_number, L nearest_room, L vacancies_in_corridor 1
gables 999999 | 202I 201A 203L 204K 205- 208D 207H 206- 209E 210- | left from 202, right from 208, right from 202 | EI?L??K | D out_before H, E odd_number, H last_on 1, H odd_number, K next_door_to L, L queue_of 4 0, L nearest_room
corkscrew 1 | 203E 202H 201K 303D 302- 301L 304F 305- 306A 101I 102- 103G | right from 303, left from 203, left from 203 | ?IFG?DK?L | A beside_vacancy, A farthest_room, D right_behind F 0, D nearest_room, F higher_than H, G farthest_room, H even_number, I nearest_room, L queue_of 7 1, L odd_number
corkscrew 2 | 203E 202I 201H 303- 302D 301G 304J 305F 306L 101- 102A 103- | left from 303, left from 203, right from 203 | ?ED?JHGF? | A out_before I, A even_number, F right_behind G 0, G next_door_to D, G odd_number, L last_on 1
corkscrew 3 | 203L 202D 201I 303- 302B 301F 304J 305C 306- 101K 102- 103E | right from 303, left from 203, left from 203 | LKJ?DB??F | B right_behind J 0, B even_number, C queue_of 7 1, C next_door_to J, E beside_vacancy, F odd_number, J even_number, K beside_vacancy
corkscrew 4 | 203E 202- 201B 303D 302J 301- 304I 305A 306- 101K 102L 103C | left from 303, left from 203, left from 203 | ???LBCIJA | A queue_of 4 0, A odd_number, B beside_vacancy, E beside_vacancy, I right_behind B 1, J vacancies_in_corridor 1, J even_number, K same_corridor_as L
corkscrew 5 | 203E 202D 201A 303- 302- 301- 304L 305G 306C 101I 102B 103J | left from 303, left from 203, right from 203 | ???LJDGAC | A queue_of 6 1, B even_number, C right_behind G 0, D higher_than I, G odd_number, L same_corridor_as G
corkscrew 6 | 203B 202- 201- 303H 302- 301A 304L 305J 306G 101C 102I 103E | right from 303, left from 203, right from 203 | CBI??HJA? | A beside_vacancy, A odd_number, B nearest_room, G last_on 0, H right_behind L 1, H on_floor 3, I vacancies_in_corridor 0
corkscrew 7 | 203B 202- 201D 303- 302J 301F 304- 305E 306I 101A 102H 103K | left from 303, left from 203, right from 203 | ?BHJK?EF? | A out_before K, B nearest_room, D odd_number, E beside_vacancy, E next_door_to I, F right_behind E 0, I last_on 1, J even_number
corkscrew 8 | 203L 202- 201- 303C 302J 301G 304H 305- 306B 101E 102A 103F | right from 303, left from 203, left from 203 | LE?ACFB?? | B beside_vacancy, B farthest_room, C right_behind H 1, C higher_than L, G last_on 0, L nearest_room
corkscrew 365 | 203B 202A 201C 303J 302- 301F 304I 305D 306L 101- 102E 103- | left from 303, left from 203, left from 203 | ??JAIC?DL | A same_corridor_as B, E even_number, F queue_of 8 1, I right_behind J 0, J beside_vacancy, J nearest_room
corkscrew 999999 | 203- 202- 201H 303L 302B 301A 304C 305E 306F 101I 102K 103- | left from 303, left from 203, right from 203 | IH?L?B?AF | A queue_of 6 0, C right_behind L 1, H farthest_room, K even_number
insomnia 1 | 103A 102K 101- 303F 302E 301- 402B 401G 403C 404I 405- 201- 202J 203D | left from 402, left from 303, left from 303, right from 103 | F??KB?EC?I | B same_corridor_as G, C queue_of 4 0, D farthest_room, E right_behind B 1, E next_door_to F, F nearest_room, G queue_of 8 2, I even_number, J even_number, K beside_vacancy, K next_door_to A
insomnia 2 | 103- 102J 101- 303- 302B 301D 402- 401A 403C 404E 405F 201G 202K 203L | right from 402, left from 303, left from 303, right from 103 | ?J?C??LAEF | A queue_of 6 1, A odd_number, B on_floor 3, B next_door_to D, D right_behind K 2, D farthest_room, F right_behind E 0, J even_number
insomnia 3 | 103G 102K 101C 303- 302J 301- 402H 401B 403E 404L 405- 201D 202- 203I | right from 402, left from 303, left from 303, right from 103 | ?G?KE?I?LB | B right_behind L 0, D right_behind J 2, D odd_number, E vacancies_in_corridor 1, E nearest_room, H queue_of 5 1, I farthest_room, J even_number, L next_door_to E
insomnia 4 | 103C 102- 101- 303H 302J 301G 402K 401F 403- 404L 405I 201E 202D 203- | right from 402, left from 303, right from 303, right from 103 | EC???JKG?F | C nearest_room, D even_number, F next_door_to K, G queue_of 9 2, I right_behind G 1, I farthest_room, L queue_of 4 0, L next_door_to I
insomnia 5 | 103K 102- 101E 303F 302A 301- 402J 401B 403C 404G 405- 201- 202H 203D | left from 402, right from 303, left from 303, right from 103 | JK??FD?A?G | A right_behind C 2, A next_door_to F, B right_behind C 0, D odd_number, E beside_vacancy, F nearest_room, G queue_of 6 1, G even_number, H next_door_to D, K beside_vacancy
insomnia 6 | 103C 102- 101- 303L 302B 301- 402- 401H 403D 404G 405A 201I 202K 203F | left from 402, left from 303, left from 303, left from 103 | ?LIH??FD?A | A last_on 0, B queue_of 6 1, B even_number, C beside_vacancy, C nearest_room, G right_behind D 2, H farthest_room, L vacancies_in_corridor 1
insomnia 7 | 103- 102C 101H 303I 302J 301- 402B 401- 403- 404A 405G 201E 202L 203K | right from 402, left from 303, right from 303, right from 103 | ECI?L???BG | A vacancies_in_corridor 1, A even_number, B queue_of 3 0, B nearest_room, C even_number, H on_floor 1, I nearest_room, J right_behind A 1, J next_door_to I, L queue_of 8 2
insomnia 8 | 103H 102C 101L 303A 302D 301F 402- 401G 403- 404I 405J 201- 202B 203- | right from 402, left from 303, left from 303, left from 103 | H?C?LID?F? | B even_number, G right_behind D 2, G odd_number, I queue_of 6 1, J last_on 0, J farthest_room, J next_door_to I
insomnia 365 | 103H 102B 101L 303C 302F 301J 402A 401I 403E 404- 405- 201- 202- 203K | left from 402, right from 303, left from 303, left from 103 | HA?K?CE??J | A queue_of 6 1, E vacancies_in_corridor 2, E nearest_room, F same_corridor_as J, I right_behind E 0, K right_behind A 2, K farthest_room, L farthest_room
insomnia 999999 | 103L 102K 101- 303H 302I 301E 402A 401- 403J 404- 405C 201F 202- 203B | left from 402, right from 303, left from 303, right from 103 | ALF??B?I?E | A nearest_room, B beside_vacancy, C vacancies_in_corridor 1, C farthest_room, E queue_of 8 2, F beside_vacancy, H right_behind A 1, J queue_of 3 0, J odd_number, K out_before C, K even_number
