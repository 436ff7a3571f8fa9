{"game":{"seed":1,"almanac":[{"weather":"fair","grain":11,"cloth":13},{"weather":"dry","grain":12,"cloth":12},{"weather":"wet","grain":11,"cloth":15},{"weather":"fair","grain":12,"cloth":16},{"weather":"fair","grain":12,"cloth":16},{"weather":"fair","grain":10,"cloth":17},{"weather":"wet","grain":10,"cloth":17},{"weather":"dry","grain":11,"cloth":8},{"weather":"dry","grain":10,"cloth":8},{"weather":"fair","grain":12,"cloth":11},{"weather":"wet","grain":12,"cloth":12},{"weather":"dry","grain":11,"cloth":12},{"weather":"wet","grain":12,"cloth":14},{"weather":"dry","grain":10,"cloth":14},{"weather":"dry","grain":11,"cloth":14},{"weather":"dry","grain":11,"cloth":16},{"weather":"fair","grain":11,"cloth":15},{"weather":"fair","grain":12,"cloth":16},{"weather":"fair","grain":10,"cloth":16},{"weather":"wet","grain":11,"cloth":16}],"turn":2,"river":[{"owner":"crane","design":{"dam":8,"wheel":"overshot","works":"fulling_mill","ponds_at_night":true}},{"owner":"thayer","design":{"dam":8,"wheel":"overshot","works":"fulling_mill","ponds_at_night":true}},{"owner":"lyman","design":{"dam":7,"wheel":"breast","works":"fulling_mill","ponds_at_night":true}},{"owner":"thayer","design":{"dam":6,"wheel":"breast","works":"fulling_mill","ponds_at_night":true}},{"owner":"pike","design":{"dam":6,"wheel":"breast","works":"fulling_mill","ponds_at_night":true}},{"owner":"you","design":{"dam":6,"wheel":"undershot","works":"gristmill","ponds_at_night":true}},{"owner":"pike","design":{"dam":5,"wheel":"breast","works":"fulling_mill","ponds_at_night":true}},null,{"owner":"crane","design":{"dam":5,"wheel":"undershot","works":"fulling_mill","ponds_at_night":true}},{"owner":"lyman","design":{"dam":4,"wheel":"undershot","works":"gristmill","ponds_at_night":true}}],"cash":[2003,217,132,188,697],"switched":[false,false,false,false,false,true,false,false,false,false],"friends":[]},"rivalry":"keen","offended":["pike"],"entries":[{"date":1831,"miller":"thayer","site":1,"text":"At Raven Gorge, Thayer bought the site and built a fulling mill.","empties_site":false},{"date":1831,"miller":"pike","site":4,"text":"At Middle Ford, Pike bought the site and built a fulling mill.","empties_site":false},{"date":1831,"miller":"lyman","site":2,"text":"At Alder Fork, Lyman put in a breast wheel, built a fulling mill and began ponding at night.","empties_site":false},{"date":1831,"miller":"crane","site":0,"text":"At High Force, Crane put in an overshot wheel, built a fulling mill and began ponding at night.","empties_site":false},{"date":1832,"miller":"pike","site":6,"text":"At Two Waters, Pike put in a breast wheel, built a fulling mill and began ponding at night.","empties_site":false},{"date":1832,"miller":"lyman","site":9,"text":"At Tide End, Lyman began ponding at night.","empties_site":false},{"date":1832,"miller":"crane","site":8,"text":"At Broad Reach, Crane built a fulling mill and began ponding at night.","empties_site":false},{"date":1832,"miller":"thayer","site":3,"text":"At Otter Leap, Thayer put in a breast wheel, built a fulling mill and began ponding at night.","empties_site":false},{"date":1832,"miller":"you","site":5,"text":"At Heron Bend, you began ponding at night.","empties_site":false}],"fortunes":[[1890,1213,1852,1897,1204],[2131,1679,2053,2156,1690],[2393,1880,2040,2165,1851]]}