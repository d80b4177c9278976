{"fling":{"grip":"hat","poses":[{"head":{"x":21,"y":0},"left":{"x":0,"y":0},"right":{"x":0,"y":0},"body":{"x":0,"y":0}},{"head":{"x":34,"y":1},"left":{"x":0,"y":0},"right":{"x":0,"y":0},"body":{"x":0,"y":0}},{"head":{"x":44,"y":1},"left":{"x":0,"y":0},"right":{"x":0,"y":0},"body":{"x":0,"y":0}},{"head":{"x":50,"y":1},"left":{"x":0,"y":0},"right":{"x":0,"y":0},"body":{"x":0,"y":0}},{"head":{"x":76,"y":2},"left":{"x":0,"y":0},"right":{"x":0,"y":0},"body":{"x":0,"y":0}},{"head":{"x":93,"y":3},"left":{"x":0,"y":0},"right":{"x":0,"y":0},"body":{"x":0,"y":0}},{"head":{"x":104,"y":3},"left":{"x":0,"y":0},"right":{"x":0,"y":0},"body":{"x":-1,"y":0}},{"head":{"x":112,"y":4},"left":{"x":0,"y":1},"right":{"x":0,"y":-1},"body":{"x":-3,"y":0}},{"head":{"x":133,"y":6},"left":{"x":0,"y":1},"right":{"x":0,"y":-1},"body":{"x":-3,"y":0}},{"head":{"x":147,"y":8},"left":{"x":0,"y":1},"right":{"x":0,"y":-1},"body":{"x":0,"y":0}},{"head":{"x":162,"y":10},"left":{"x":0,"y":0},"right":{"x":0,"y":0},"body":{"x":4,"y":0}},{"head":{"x":173,"y":12},"left":{"x":-1,"y":-3},"right":{"x":0,"y":3},"body":{"x":8,"y":0}},{"head":{"x":182,"y":14},"left":{"x":-3,"y":-6},"right":{"x":0,"y":7},"body":{"x":13,"y":0}},{"head":{"x":188,"y":16},"left":{"x":-4,"y":-11},"right":{"x":-1,"y":12},"body":{"x":20,"y":0}},{"head":{"x":192,"y":18},"left":{"x":-4,"y":-18},"right":{"x":-2,"y":18},"body":{"x":28,"y":1}},{"head":{"x":194,"y":18},"left":{"x":-4,"y":-25},"right":{"x":0,"y":26},"body":{"x":36,"y":1}},{"head":{"x":191,"y":21},"left":{"x":-3,"y":-33},"right":{"x":5,"y":34},"body":{"x":43,"y":1}},{"head":{"x":189,"y":23},"left":{"x":0,"y":-42},"right":{"x":11,"y":44},"body":{"x":51,"y":2}},{"head":{"x":181,"y":26},"left":{"x":4,"y":-51},"right":{"x":19,"y":53},"body":{"x":60,"y":2}},{"head":{"x":175,"y":28},"left":{"x":10,"y":-60},"right":{"x":28,"y":64},"body":{"x":69,"y":3}},{"head":{"x":171,"y":29},"left":{"x":18,"y":-70},"right":{"x":39,"y":75},"body":{"x":78,"y":4}},{"head":{"x":168,"y":30},"left":{"x":28,"y":-79},"right":{"x":50,"y":85},"body":{"x":85,"y":5}},{"head":{"x":152,"y":32},"left":{"x":39,"y":-89},"right":{"x":61,"y":95},"body":{"x":93,"y":5}},{"head":{"x":141,"y":33},"left":{"x":52,"y":-99},"right":{"x":74,"y":105},"body":{"x":100,"y":7}},{"head":{"x":117,"y":35},"left":{"x":65,"y":-108},"right":{"x":87,"y":115},"body":{"x":104,"y":10}},{"head":{"x":101,"y":36},"left":{"x":80,"y":-117},"right":{"x":101,"y":124},"body":{"x":107,"y":15}},{"head":{"x":91,"y":37},"left":{"x":95,"y":-125},"right":{"x":114,"y":133},"body":{"x":109,"y":18}},{"head":{"x":84,"y":38},"left":{"x":110,"y":-131},"right":{"x":126,"y":140},"body":{"x":109,"y":20}},{"head":{"x":55,"y":38},"left":{"x":126,"y":-137},"right":{"x":136,"y":147},"body":{"x":108,"y":23}},{"head":{"x":36,"y":39},"left":{"x":141,"y":-141},"right":{"x":144,"y":153},"body":{"x":106,"y":24}},{"head":{"x":2,"y":39},"left":{"x":157,"y":-143},"right":{"x":152,"y":159},"body":{"x":103,"y":24}},{"head":{"x":-21,"y":39},"left":{"x":171,"y":-142},"right":{"x":158,"y":163},"body":{"x":99,"y":25}},{"head":{"x":-37,"y":39},"left":{"x":183,"y":-138},"right":{"x":162,"y":165},"body":{"x":92,"y":24}},{"head":{"x":-47,"y":39},"left":{"x":193,"y":-130},"right":{"x":165,"y":166},"body":{"x":83,"y":24}},{"head":{"x":-77,"y":37},"left":{"x":199,"y":-120},"right":{"x":166,"y":164},"body":{"x":74,"y":24}},{"head":{"x":-97,"y":36},"left":{"x":201,"y":-109},"right":{"x":165,"y":159},"body":{"x":66,"y":24}},{"head":{"x":-110,"y":36},"left":{"x":198,"y":-97},"right":{"x":163,"y":152},"body":{"x":58,"y":23}},{"head":{"x":-119,"y":35},"left":{"x":190,"y":-86},"right":{"x":159,"y":142},"body":{"x":48,"y":21}},{"head":{"x":-126,"y":35},"left":{"x":180,"y":-74},"right":{"x":153,"y":130},"body":{"x":36,"y":19}},{"head":{"x":-130,"y":35},"left":{"x":169,"y":-62},"right":{"x":145,"y":114},"body":{"x":22,"y":17}},{"head":{"x":-148,"y":32},"left":{"x":155,"y":-47},"right":{"x":133,"y":95},"body":{"x":8,"y":15}},{"head":{"x":-160,"y":31},"left":{"x":139,"y":-31},"right":{"x":118,"y":74},"body":{"x":-4,"y":14}},{"head":{"x":-173,"y":27},"left":{"x":122,"y":-15},"right":{"x":100,"y":51},"body":{"x":-16,"y":13}},{"head":{"x":-182,"y":24},"left":{"x":105,"y":3},"right":{"x":80,"y":29},"body":{"x":-29,"y":14}},{"head":{"x":-188,"y":22},"left":{"x":88,"y":20},"right":{"x":58,"y":5},"body":{"x":-44,"y":13}},{"head":{"x":-192,"y":21},"left":{"x":69,"y":39},"right":{"x":35,"y":-19},"body":{"x":-58,"y":12}},{"head":{"x":-189,"y":18},"left":{"x":48,"y":58},"right":{"x":10,"y":-43},"body":{"x":-69,"y":11}},{"head":{"x":-187,"y":16},"left":{"x":27,"y":75},"right":{"x":-17,"y":-68},"body":{"x":-78,"y":11}},{"head":{"x":-186,"y":15},"left":{"x":9,"y":90},"right":{"x":-44,"y":-91},"body":{"x":-85,"y":9}},{"head":{"x":-186,"y":14},"left":{"x":-10,"y":102},"right":{"x":-72,"y":-113},"body":{"x":-92,"y":6}},{"head":{"x":-177,"y":12},"left":{"x":-32,"y":113},"right":{"x":-100,"y":-133},"body":{"x":-98,"y":2}},{"head":{"x":-171,"y":11},"left":{"x":-60,"y":124},"right":{"x":-127,"y":-151},"body":{"x":-106,"y":1}},{"head":{"x":-147,"y":8},"left":{"x":-88,"y":134},"right":{"x":-155,"y":-167},"body":{"x":-115,"y":1}},{"head":{"x":-132,"y":6},"left":{"x":-111,"y":145},"right":{"x":-183,"y":-181},"body":{"x":-122,"y":-1}},{"head":{"x":-121,"y":5},"left":{"x":-130,"y":160},"right":{"x":-209,"y":-192},"body":{"x":-128,"y":-3}},{"head":{"x":-114,"y":4},"left":{"x":-148,"y":179},"right":{"x":-233,"y":-201},"body":{"x":-131,"y":-3}},{"head":{"x":-92,"y":3},"left":{"x":-166,"y":196},"right":{"x":-252,"y":-208},"body":{"x":-133,"y":-3}},{"head":{"x":-77,"y":2},"left":{"x":-184,"y":207},"right":{"x":-269,"y":-212},"body":{"x":-133,"y":-3}},{"head":{"x":-51,"y":2},"left":{"x":-200,"y":212},"right":{"x":-282,"y":-213},"body":{"x":-134,"y":-2}},{"head":{"x":-33,"y":1},"left":{"x":-213,"y":210},"right":{"x":-292,"y":-212},"body":{"x":-134,"y":-3}},{"head":{"x":-1,"y":1},"left":{"x":-222,"y":204},"right":{"x":-300,"y":-207},"body":{"x":-130,"y":-4}},{"head":{"x":21,"y":1},"left":{"x":-227,"y":193},"right":{"x":-306,"y":-200},"body":{"x":-123,"y":-5}},{"head":{"x":36,"y":1},"left":{"x":-229,"y":179},"right":{"x":-308,"y":-190},"body":{"x":-115,"y":-7}},{"head":{"x":46,"y":1},"left":{"x":-229,"y":164},"right":{"x":-306,"y":-178},"body":{"x":-107,"y":-8}},{"head":{"x":72,"y":2},"left":{"x":-228,"y":147},"right":{"x":-299,"y":-163},"body":{"x":-100,"y":-8}},{"head":{"x":90,"y":3},"left":{"x":-225,"y":130},"right":{"x":-288,"y":-147},"body":{"x":-93,"y":-8}},{"head":{"x":102,"y":3},"left":{"x":-220,"y":112},"right":{"x":-274,"y":-129},"body":{"x":-84,"y":-8}},{"head":{"x":110,"y":4},"left":{"x":-213,"y":94},"right":{"x":-255,"y":-112},"body":{"x":-73,"y":-7}},{"head":{"x":130,"y":6},"left":{"x":-201,"y":74},"right":{"x":-233,"y":-94},"body":{"x":-59,"y":-5}},{"head":{"x":144,"y":7},"left":{"x":-184,"y":54},"right":{"x":-207,"y":-77},"body":{"x":-42,"y":-3}},{"head":{"x":161,"y":10},"left":{"x":-165,"y":33},"right":{"x":-178,"y":-59},"body":{"x":-26,"y":-1}},{"head":{"x":173,"y":12},"left":{"x":-143,"y":9},"right":{"x":-148,"y":-39},"body":{"x":-10,"y":0}},{"head":{"x":180,"y":13},"left":{"x":-121,"y":-16},"right":{"x":-118,"y":-18},"body":{"x":5,"y":1}},{"head":{"x":185,"y":14},"left":{"x":-99,"y":-43},"right":{"x":-90,"y":4},"body":{"x":20,"y":1}},{"head":{"x":189,"y":17},"left":{"x":-75,"y":-70},"right":{"x":-64,"y":24},"body":{"x":35,"y":2}},{"head":{"x":192,"y":19},"left":{"x":-50,"y":-95},"right":{"x":-38,"y":44},"body":{"x":50,"y":2}},{"head":{"x":188,"y":22},"left":{"x":-22,"y":-118},"right":{"x":-12,"y":63},"body":{"x":63,"y":2}},{"head":{"x":186,"y":24},"left":{"x":8,"y":-138},"right":{"x":14,"y":81},"body":{"x":76,"y":2}},{"head":{"x":184,"y":26},"left":{"x":39,"y":-155},"right":{"x":42,"y":97},"body":{"x":89,"y":4}},{"head":{"x":183,"y":27},"left":{"x":71,"y":-169},"right":{"x":72,"y":111},"body":{"x":101,"y":4}},{"head":{"x":173,"y":29},"left":{"x":102,"y":-180},"right":{"x":102,"y":124},"body":{"x":114,"y":3}},{"head":{"x":166,"y":30},"left":{"x":132,"y":-188},"right":{"x":127,"y":136},"body":{"x":126,"y":4}},{"head":{"x":161,"y":31},"left":{"x":162,"y":-195},"right":{"x":146,"y":147},"body":{"x":134,"y":6}},{"head":{"x":158,"y":32},"left":{"x":192,"y":-201},"right":{"x":164,"y":154},"body":{"x":141,"y":10}},{"head":{"x":136,"y":34},"left":{"x":220,"y":-204},"right":{"x":188,"y":160},"body":{"x":146,"y":13}},{"head":{"x":121,"y":35},"left":{"x":245,"y":-206},"right":{"x":218,"y":167},"body":{"x":150,"y":14}},{"head":{"x":111,"y":36},"left":{"x":268,"y":-206},"right":{"x":243,"y":174},"body":{"x":152,"y":16}},{"head":{"x":104,"y":37},"left":{"x":288,"y":-204},"right":{"x":261,"y":182},"body":{"x":153,"y":17}},{"head":{"x":75,"y":38},"left":{"x":306,"y":-200},"right":{"x":271,"y":191},"body":{"x":152,"y":18}},{"head":{"x":56,"y":38},"left":{"x":321,"y":-194},"right":{"x":276,"y":198},"body":{"x":151,"y":19}},{"head":{"x":23,"y":39},"left":{"x":333,"y":-184},"right":{"x":277,"y":202},"body":{"x":147,"y":19}},{"head":{"x":0,"y":39},"left":{"x":341,"y":-171},"right":{"x":275,"y":203},"body":{"x":144,"y":19}},{"head":{"x":-15,"y":39},"left":{"x":344,"y":-156},"right":{"x":270,"y":200},"body":{"x":139,"y":18}},{"head":{"x":-25,"y":39},"left":{"x":342,"y":-140},"right":{"x":263,"y":195},"body":{"x":133,"y":18}},{"head":{"x":-52,"y":38},"left":{"x":335,"y":-125},"right":{"x":254,"y":187},"body":{"x":126,"y":19}},{"head":{"x":-69,"y":38},"left":{"x":323,"y":-111},"right":{"x":243,"y":176},"body":{"x":118,"y":19}},{"head":{"x":-82,"y":38},"left":{"x":308,"y":-97},"right":{"x":228,"y":164},"body":{"x":109,"y":21}},{"head":{"x":-90,"y":37},"left":{"x":289,"y":-84},"right":{"x":212,"y":152},"body":{"x":97,"y":22}},{"head":{"x":-116,"y":35},"left":{"x":268,"y":-69},"right":{"x":195,"y":137},"body":{"x":82,"y":23}},{"head":{"x":-133,"y":34},"left":{"x":244,"y":-54},"right":{"x":179,"y":120},"body":{"x":65,"y":23}},{"head":{"x":-153,"y":31},"left":{"x":217,"y":-37},"right":{"x":162,"y":101},"body":{"x":47,"y":23}},{"head":{"x":-166,"y":29},"left":{"x":190,"y":-18},"right":{"x":143,"y":80},"body":{"x":29,"y":23}},{"head":{"x":-177,"y":26},"left":{"x":163,"y":1},"right":{"x":121,"y":58},"body":{"x":12,"y":22}},{"head":{"x":-185,"y":24},"left":{"x":138,"y":21},"right":{"x":95,"y":35},"body":{"x":-6,"y":20}},{"head":{"x":-190,"y":23},"left":{"x":110,"y":42},"right":{"x":68,"y":13},"body":{"x":-24,"y":19}},{"head":{"x":-193,"y":22},"left":{"x":80,"y":62},"right":{"x":40,"y":-10},"body":{"x":-40,"y":18}},{"head":{"x":-191,"y":19},"left":{"x":48,"y":81},"right":{"x":10,"y":-33},"body":{"x":-56,"y":16}},{"head":{"x":-190,"y":17},"left":{"x":18,"y":98},"right":{"x":-21,"y":-55},"body":{"x":-72,"y":14}},{"head":{"x":-189,"y":16},"left":{"x":-9,"y":114},"right":{"x":-53,"y":-78},"body":{"x":-89,"y":12}},{"head":{"x":-188,"y":15},"left":{"x":-31,"y":129},"right":{"x":-85,"y":-99},"body":{"x":-105,"y":9}},{"head":{"x":-178,"y":12},"left":{"x":-49,"y":140},"right":{"x":-116,"y":-120},"body":{"x":-119,"y":6}},{"head":{"x":-171,"y":11},"left":{"x":-68,"y":153},"right":{"x":-148,"y":-139},"body":{"x":-131,"y":4}},{"head":{"x":-150,"y":8},"left":{"x":-96,"y":174},"right":{"x":-178,"y":-157},"body":{"x":-141,"y":2}},{"head":{"x":-136,"y":7},"left":{"x":-125,"y":199},"right":{"x":-207,"y":-172},"body":{"x":-152,"y":1}},{"head":{"x":-127,"y":5},"left":{"x":-151,"y":217},"right":{"x":-233,"y":-186},"body":{"x":-160,"y":-1}},{"head":{"x":-120,"y":5},"left":{"x":-176,"y":226},"right":{"x":-258,"y":-197},"body":{"x":-165,"y":-2}},{"head":{"x":-91,"y":3},"left":{"x":-200,"y":229},"right":{"x":-282,"y":-205},"body":{"x":-168,"y":-3}},{"head":{"x":-71,"y":2},"left":{"x":-221,"y":229},"right":{"x":-305,"y":-211},"body":{"x":-170,"y":-3}},{"head":{"x":-58,"y":2},"left":{"x":-240,"y":226},"right":{"x":-325,"y":-214},"body":{"x":-170,"y":-4}},{"head":{"x":-49,"y":1},"left":{"x":-257,"y":219},"right":{"x":-343,"y":-214},"body":{"x":-167,"y":-5}},{"head":{"x":-18,"y":1},"left":{"x":-271,"y":209},"right":{"x":-357,"y":-212},"body":{"x":-162,"y":-6}},{"head":{"x":2,"y":1},"left":{"x":-281,"y":196},"right":{"x":-367,"y":-207},"body":{"x":-154,"y":-6}},{"head":{"x":16,"y":1},"left":{"x":-285,"y":182},"right":{"x":-372,"y":-200},"body":{"x":-145,"y":-6}},{"head":{"x":25,"y":1},"left":{"x":-284,"y":165},"right":{"x":-373,"y":-191},"body":{"x":-136,"y":-6}},{"head":{"x":55,"y":2},"left":{"x":-280,"y":148},"right":{"x":-369,"y":-180},"body":{"x":-127,"y":-6}},{"head":{"x":75,"y":2},"left":{"x":-274,"y":131},"right":{"x":-359,"y":-167},"body":{"x":-115,"y":-7}},{"head":{"x":101,"y":4},"left":{"x":-267,"y":114},"right":{"x":-345,"y":-153},"body":{"x":-101,"y":-7}},{"head":{"x":119,"y":5},"left":{"x":-258,"y":97},"right":{"x":-325,"y":-137},"body":{"x":-87,"y":-7}},{"head":{"x":140,"y":7},"left":{"x":-245,"y":78},"right":{"x":-301,"y":-120},"body":{"x":-73,"y":-7}},{"head":{"x":154,"y":9},"left":{"x":-228,"y":56},"right":{"x":-271,"y":-102},"body":{"x":-58,"y":-7}},{"head":{"x":164,"y":10},"left":{"x":-207,"y":30},"right":{"x":-239,"y":-82},"body":{"x":-41,"y":-7}},{"head":{"x":170,"y":11},"left":{"x":-184,"y":4},"right":{"x":-204,"y":-60},"body":{"x":-25,"y":-6}},{"head":{"x":180,"y":14},"left":{"x":-158,"y":-23},"right":{"x":-168,"y":-39},"body":{"x":-9,"y":-6}},{"head":{"x":187,"y":16},"left":{"x":-129,"y":-48},"right":{"x":-130,"y":-16},"body":{"x":8,"y":-5}},{"head":{"x":191,"y":17},"left":{"x":-99,"y":-73},"right":{"x":-92,"y":6},"body":{"x":26,"y":-3}},{"head":{"x":194,"y":18},"left":{"x":-66,"y":-96},"right":{"x":-56,"y":28},"body":{"x":44,"y":-2}},{"head":{"x":191,"y":21},"left":{"x":-32,"y":-119},"right":{"x":-23,"y":49},"body":{"x":62,"y":0}},{"head":{"x":189,"y":23},"left":{"x":4,"y":-139},"right":{"x":7,"y":70},"body":{"x":80,"y":2}},{"head":{"x":180,"y":26},"left":{"x":41,"y":-157},"right":{"x":33,"y":90},"body":{"x":96,"y":2}},{"head":{"x":174,"y":28},"left":{"x":77,"y":-172},"right":{"x":56,"y":109},"body":{"x":112,"y":2}},{"head":{"x":170,"y":29},"left":{"x":111,"y":-184},"right":{"x":83,"y":125},"body":{"x":122,"y":0}},{"head":{"x":167,"y":30},"left":{"x":145,"y":-193},"right":{"x":115,"y":139},"body":{"x":133,"y":1}},{"head":{"x":154,"y":32},"left":{"x":177,"y":-200},"right":{"x":147,"y":151},"body":{"x":144,"y":4}},{"head":{"x":145,"y":33},"left":{"x":209,"y":-205},"right":{"x":175,"y":160},"body":{"x":152,"y":7}},{"head":{"x":124,"y":35},"left":{"x":240,"y":-207},"right":{"x":201,"y":172},"body":{"x":157,"y":12}},{"head":{"x":110,"y":36},"left":{"x":271,"y":-209},"right":{"x":230,"y":189},"body":{"x":161,"y":15}},{"head":{"x":85,"y":37},"left":{"x":300,"y":-209},"right":{"x":261,"y":205},"body":{"x":165,"y":18}},{"head":{"x":68,"y":38},"left":{"x":325,"y":-208},"right":{"x":287,"y":216},"body":{"x":165,"y":20}},{"head":{"x":40,"y":39},"left":{"x":346,"y":-205},"right":{"x":306,"y":223},"body":{"x":164,"y":21}},{"head":{"x":21,"y":39},"left":{"x":363,"y":-199},"right":{"x":317,"y":225},"body":{"x":163,"y":21}},{"head":{"x":8,"y":39},"left":{"x":375,"y":-189},"right":{"x":321,"y":224},"body":{"x":161,"y":22}},{"head":{"x":-1,"y":40},"left":{"x":382,"y":-176},"right":{"x":319,"y":221},"body":{"x":156,"y":21}},{"head":{"x":-24,"y":39},"left":{"x":385,"y":-160},"right":{"x":312,"y":216},"body":{"x":149,"y":21}},{"head":{"x":-39,"y":39},"left":{"x":381,"y":-143},"right":{"x":301,"y":211},"body":{"x":141,"y":21}},{"head":{"x":-66,"y":38},"left":{"x":372,"y":-126},"right":{"x":289,"y":203},"body":{"x":130,"y":21}},{"head":{"x":-84,"y":37},"left":{"x":357,"y":-109},"right":{"x":277,"y":193},"body":{"x":118,"y":22}},{"head":{"x":-106,"y":36},"left":{"x":338,"y":-92},"right":{"x":264,"y":179},"body":{"x":103,"y":23}},{"head":{"x":-122,"y":35},"left":{"x":315,"y":-75},"right":{"x":250,"y":162},"body":{"x":87,"y":25}},{"head":{"x":-141,"y":33},"left":{"x":291,"y":-57},"right":{"x":233,"y":142},"body":{"x":71,"y":26}},{"head":{"x":-154,"y":31},"left":{"x":264,"y":-38},"right":{"x":215,"y":122},"body":{"x":56,"y":26}},{"head":{"x":-163,"y":31},"left":{"x":233,"y":-19},"right":{"x":194,"y":101},"body":{"x":42,"y":24}},{"head":{"x":-168,"y":30},"left":{"x":199,"y":0},"right":{"x":170,"y":78},"body":{"x":27,"y":23}},{"head":{"x":-179,"y":27},"left":{"x":162,"y":20},"right":{"x":142,"y":54},"body":{"x":10,"y":21}},{"head":{"x":-186,"y":25},"left":{"x":126,"y":41},"right":{"x":110,"y":28},"body":{"x":-8,"y":19}},{"head":{"x":-190,"y":24},"left":{"x":92,"y":61},"right":{"x":74,"y":2},"body":{"x":-26,"y":18}},{"head":{"x":-193,"y":23},"left":{"x":60,"y":82},"right":{"x":34,"y":-24},"body":{"x":-44,"y":17}},{"head":{"x":-192,"y":20},"left":{"x":26,"y":103},"right":{"x":-6,"y":-48},"body":{"x":-62,"y":15}},{"head":{"x":-191,"y":18},"left":{"x":-5,"y":125},"right":{"x":-46,"y":-72},"body":{"x":-80,"y":12}},{"head":{"x":-190,"y":16},"left":{"x":-32,"y":149},"right":{"x":-82,"y":-96},"body":{"x":-96,"y":8}},{"head":{"x":-190,"y":15},"left":{"x":-57,"y":173},"right":{"x":-115,"y":-119},"body":{"x":-111,"y":7}},{"head":{"x":-177,"y":13},"left":{"x":-83,"y":191},"right":{"x":-147,"y":-140},"body":{"x":-125,"y":5}},{"head":{"x":-168,"y":11},"left":{"x":-110,"y":202},"right":{"x":-178,"y":-159},"body":{"x":-137,"y":3}},{"head":{"x":-150,"y":8},"left":{"x":-139,"y":208},"right":{"x":-207,"y":-176},"body":{"x":-147,"y":2}},{"head":{"x":-138,"y":7},"left":{"x":-168,"y":214},"right":{"x":-236,"y":-190},"body":{"x":-156,"y":1}},{"head":{"x":-115,"y":5},"left":{"x":-199,"y":221},"right":{"x":-264,"y":-202},"body":{"x":-163,"y":0}},{"head":{"x":-100,"y":4},"left":{"x":-230,"y":224},"right":{"x":-291,"y":-211},"body":{"x":-168,"y":-2}},{"head":{"x":-73,"y":3},"left":{"x":-259,"y":223},"right":{"x":-316,"y":-218},"body":{"x":-172,"y":-2}},{"head":{"x":-55,"y":2},"left":{"x":-281,"y":217},"right":{"x":-340,"y":-222},"body":{"x":-175,"y":-2}},{"head":{"x":-44,"y":1},"left":{"x":-295,"y":210},"right":{"x":-360,"y":-224},"body":{"x":-176,"y":-2}},{"head":{"x":-35,"y":1},"left":{"x":-302,"y":201},"right":{"x":-377,"y":-222},"body":{"x":-175,"y":-3}},{"head":{"x":-15,"y":1},"left":{"x":-304,"y":191},"right":{"x":-390,"y":-218},"body":{"x":-170,"y":-4}},{"head":{"x":-1,"y":0},"left":{"x":-302,"y":179},"right":{"x":-397,"y":-211},"body":{"x":-163,"y":-5}},{"head":{"x":26,"y":1},"left":{"x":-296,"y":166},"right":{"x":-397,"y":-202},"body":{"x":-154,"y":-5}},{"head":{"x":44,"y":1},"left":{"x":-288,"y":151},"right":{"x":-391,"y":-190},"body":{"x":-143,"y":-6}},{"head":{"x":69,"y":2},"left":{"x":-278,"y":134},"right":{"x":-379,"y":-176},"body":{"x":-130,"y":-6}},{"head":{"x":86,"y":3},"left":{"x":-269,"y":114},"right":{"x":-364,"y":-159},"body":{"x":-115,"y":-7}},{"head":{"x":109,"y":4},"left":{"x":-259,"y":92},"right":{"x":-344,"y":-141},"body":{"x":-100,"y":-8}},{"head":{"x":125,"y":5},"left":{"x":-248,"y":68},"right":{"x":-321,"y":-122},"body":{"x":-86,"y":-9}},{"head":{"x":135,"y":6},"left":{"x":-234,"y":46},"right":{"x":-295,"y":-103},"body":{"x":-72,"y":-9}},{"head":{"x":143,"y":7},"left":{"x":-218,"y":24},"right":{"x":-264,"y":-85},"body":{"x":-58,"y":-10}},{"head":{"x":157,"y":9},"left":{"x":-198,"y":2},"right":{"x":-231,"y":-67},"body":{"x":-42,"y":-9}},{"head":{"x":167,"y":10},"left":{"x":-173,"y":-19},"right":{"x":-195,"y":-48},"body":{"x":-24,"y":-8}},{"head":{"x":178,"y":13},"left":{"x":-142,"y":-40},"right":{"x":-156,"y":-29},"body":{"x":-4,"y":-7}},{"head":{"x":185,"y":15},"left":{"x":-107,"y":-62},"right":{"x":-116,"y":-8},"body":{"x":15,"y":-6}},{"head":{"x":188,"y":18},"left":{"x":-70,"y":-83},"right":{"x":-77,"y":13},"body":{"x":34,"y":-5}},{"head":{"x":191,"y":20},"left":{"x":-32,"y":-103},"right":{"x":-41,"y":34},"body":{"x":53,"y":-4}},{"head":{"x":192,"y":22},"left":{"x":4,"y":-122},"right":{"x":-9,"y":55},"body":{"x":72,"y":-3}},{"head":{"x":193,"y":22},"left":{"x":38,"y":-139},"right":{"x":20,"y":77},"body":{"x":88,"y":-2}},{"head":{"x":188,"y":25},"left":{"x":71,"y":-155},"right":{"x":45,"y":98},"body":{"x":101,"y":-3}},{"head":{"x":185,"y":26},"left":{"x":102,"y":-168},"right":{"x":69,"y":116},"body":{"x":113,"y":-3}},{"head":{"x":169,"y":29},"left":{"x":133,"y":-179},"right":{"x":95,"y":129},"body":{"x":126,"y":-2}},{"head":{"x":158,"y":31},"left":{"x":163,"y":-187},"right":{"x":129,"y":141},"body":{"x":138,"y":0}},{"head":{"x":151,"y":32},"left":{"x":194,"y":-193},"right":{"x":167,"y":155},"body":{"x":147,"y":3}},{"head":{"x":146,"y":33},"left":{"x":224,"y":-196},"right":{"x":202,"y":168},"body":{"x":154,"y":8}},{"head":{"x":129,"y":34},"left":{"x":254,"y":-198},"right":{"x":233,"y":181},"body":{"x":160,"y":11}},{"head":{"x":118,"y":35},"left":{"x":283,"y":-198},"right":{"x":262,"y":192},"body":{"x":166,"y":15}},{"head":{"x":95,"y":37},"left":{"x":309,"y":-197},"right":{"x":289,"y":199},"body":{"x":171,"y":18}},{"head":{"x":80,"y":38},"left":{"x":332,"y":-196},"right":{"x":311,"y":203},"body":{"x":175,"y":19}},{"head":{"x":53,"y":38},"left":{"x":352,"y":-193},"right":{"x":324,"y":206},"body":{"x":175,"y":20}},{"head":{"x":35,"y":39},"left":{"x":367,"y":-188},"right":{"x":329,"y":209},"body":{"x":171,"y":21}},{"head":{"x":6,"y":39},"left":{"x":377,"y":-179},"right":{"x":327,"y":210},"body":{"x":165,"y":22}},{"head":{"x":-14,"y":39},"left":{"x":381,"y":-167},"right":{"x":320,"y":210},"body":{"x":158,"y":23}},{"head":{"x":-43,"y":38},"left":{"x":379,"y":-152},"right":{"x":309,"y":207},"body":{"x":151,"y":23}},{"head":{"x":-62,"y":38},"left":{"x":373,"y":-137},"right":{"x":298,"y":203},"body":{"x":143,"y":23}},{"head":{"x":-75,"y":38},"left":{"x":363,"y":-121},"right":{"x":287,"y":197},"body":{"x":134,"y":24}},{"head":{"x":-84,"y":38},"left":{"x":349,"y":-106},"right":{"x":276,"y":188},"body":{"x":123,"y":25}},{"head":{"x":-104,"y":36},"left":{"x":332,"y":-91},"right":{"x":266,"y":176},"body":{"x":111,"y":26}},{"head":{"x":-117,"y":36},"left":{"x":310,"y":-77},"right":{"x":252,"y":162},"body":{"x":97,"y":28}},{"head":{"x":-136,"y":34},"left":{"x":285,"y":-62},"right":{"x":234,"y":145},"body":{"x":80,"y":28}},{"head":{"x":-150,"y":32},"left":{"x":257,"y":-45},"right":{"x":212,"y":125},"body":{"x":63,"y":28}},{"head":{"x":-164,"y":30},"left":{"x":227,"y":-28},"right":{"x":186,"y":103},"body":{"x":43,"y":27}},{"head":{"x":-174,"y":28},"left":{"x":195,"y":-8},"right":{"x":158,"y":79},"body":{"x":22,"y":26}},{"head":{"x":-183,"y":25},"left":{"x":162,"y":14},"right":{"x":127,"y":53},"body":{"x":0,"y":25}},{"head":{"x":-188,"y":23},"left":{"x":129,"y":37},"right":{"x":93,"y":27},"body":{"x":-20,"y":22}},{"head":{"x":-192,"y":22},"left":{"x":97,"y":59},"right":{"x":57,"y":2},"body":{"x":-37,"y":19}},{"head":{"x":-195,"y":21},"left":{"x":65,"y":81},"right":{"x":20,"y":-22},"body":{"x":-54,"y":18}},{"head":{"x":-194,"y":19},"left":{"x":31,"y":102},"right":{"x":-16,"y":-45},"body":{"x":-71,"y":15}},{"head":{"x":-194,"y":18},"left":{"x":-3,"y":123},"right":{"x":-53,"y":-67},"body":{"x":-88,"y":12}},{"head":{"x":-182,"y":14},"left":{"x":-34,"y":143},"right":{"x":-89,"y":-88},"body":{"x":-102,"y":9}},{"head":{"x":-174,"y":12},"left":{"x":-62,"y":162},"right":{"x":-124,"y":-109},"body":{"x":-116,"y":7}},{"head":{"x":-168,"y":11},"left":{"x":-90,"y":180},"right":{"x":-158,"y":-130},"body":{"x":-131,"y":5}},{"head":{"x":-164,"y":10},"left":{"x":-118,"y":195},"right":{"x":-191,"y":-150},"body":{"x":-143,"y":3}},{"head":{"x":-147,"y":8},"left":{"x":-146,"y":205},"right":{"x":-223,"y":-169},"body":{"x":-153,"y":1}},{"head":{"x":-135,"y":6},"left":{"x":-172,"y":213},"right":{"x":-254,"y":-186},"body":{"x":-162,"y":-1}},{"head":{"x":-127,"y":5},"left":{"x":-198,"y":222},"right":{"x":-283,"y":-201},"body":{"x":-170,"y":-1}},{"head":{"x":-121,"y":5},"left":{"x":-226,"y":231},"right":{"x":-310,"y":-213},"body":{"x":-177,"y":-2}},{"head":{"x":-99,"y":3},"left":{"x":-254,"y":234},"right":{"x":-334,"y":-222},"body":{"x":-180,"y":-2}},{"head":{"x":-84,"y":2},"left":{"x":-278,"y":232},"right":{"x":-355,"y":-227},"body":{"x":-179,"y":-3}},{"head":{"x":-57,"y":2},"left":{"x":-295,"y":225},"right":{"x":-373,"y":-228},"body":{"x":-176,"y":-3}},{"head":{"x":-38,"y":1},"left":{"x":-305,"y":214},"right":{"x":-386,"y":-226},"body":{"x":-171,"y":-4}},{"head":{"x":-26,"y":1},"left":{"x":-310,"y":202},"right":{"x":-395,"y":-220},"body":{"x":-165,"y":-5}},{"head":{"x":-17,"y":1},"left":{"x":-311,"y":186},"right":{"x":-400,"y":-212},"body":{"x":-157,"y":-6}},{"head":{"x":-12,"y":0},"left":{"x":-308,"y":170},"right":{"x":-399,"y":-202},"body":{"x":-148,"y":-7}},{"head":{"x":-8,"y":0},"left":{"x":-302,"y":153},"right":{"x":-394,"y":-191},"body":{"x":-139,"y":-8}},{"head":{"x":-5,"y":0},"left":{"x":-294,"y":136},"right":{"x":-385,"y":-178},"body":{"x":-131,"y":-8}},{"head":{"x":-5,"y":0},"left":{"x":-282,"y":118},"right":{"x":-369,"y":-165},"body":{"x":-121,"y":-8}},{"head":{"x":-8,"y":0},"left":{"x":-266,"y":97},"right":{"x":-348,"y":-150},"body":{"x":-108,"y":-8}},{"head":{"x":-11,"y":0},"left":{"x":-248,"y":75},"right":{"x":-322,"y":-133},"body":{"x":-92,"y":-8}},{"head":{"x":-13,"y":0},"left":{"x":-226,"y":51},"right":{"x":-289,"y":-114},"body":{"x":-74,"y":-8}},{"head":{"x":-15,"y":1},"left":{"x":-202,"y":26},"right":{"x":-252,"y":-93},"body":{"x":-55,"y":-8}},{"head":{"x":-14,"y":2},"left":{"x":-176,"y":0},"right":{"x":-211,"y":-70},"body":{"x":-37,"y":-8}},{"head":{"x":-13,"y":2},"left":{"x":-147,"y":-26},"right":{"x":-169,"y":-46},"body":{"x":-18,"y":-7}},{"head":{"x":-10,"y":3},"left":{"x":-116,"y":-52},"right":{"x":-125,"y":-21},"body":{"x":-1,"y":-6}},{"head":{"x":-7,"y":3},"left":{"x":-82,"y":-77},"right":{"x":-80,"y":4},"body":{"x":14,"y":-4}},{"head":{"x":-3,"y":2},"left":{"x":-45,"y":-100},"right":{"x":-35,"y":27},"body":{"x":28,"y":-3}},{"head":{"x":1,"y":1},"left":{"x":-4,"y":-120},"right":{"x":9,"y":47},"body":{"x":38,"y":-3}},{"head":{"x":5,"y":-1},"left":{"x":38,"y":-136},"right":{"x":50,"y":64},"body":{"x":46,"y":-5}},{"head":{"x":8,"y":-3},"left":{"x":81,"y":-148},"right":{"x":88,"y":77},"body":{"x":53,"y":-5}},{"head":{"x":12,"y":-4},"left":{"x":124,"y":-155},"right":{"x":126,"y":88},"body":{"x":61,"y":-5}},{"head":{"x":16,"y":-5},"left":{"x":164,"y":-159},"right":{"x":164,"y":97},"body":{"x":68,"y":-4}},{"head":{"x":22,"y":-6},"left":{"x":200,"y":-161},"right":{"x":203,"y":107},"body":{"x":74,"y":-4}},{"head":{"x":28,"y":-7},"left":{"x":229,"y":-162},"right":{"x":240,"y":118},"body":{"x":81,"y":-3}},{"head":{"x":36,"y":-7},"left":{"x":254,"y":-163},"right":{"x":279,"y":127},"body":{"x":88,"y":-2}},{"head":{"x":45,"y":-8},"left":{"x":274,"y":-164},"right":{"x":321,"y":133},"body":{"x":95,"y":-1}},{"head":{"x":55,"y":-8},"left":{"x":293,"y":-162},"right":{"x":359,"y":135},"body":{"x":101,"y":-1}},{"head":{"x":64,"y":-10},"left":{"x":308,"y":-157},"right":{"x":385,"y":137},"body":{"x":105,"y":0}},{"head":{"x":73,"y":-11},"left":{"x":318,"y":-148},"right":{"x":396,"y":138},"body":{"x":110,"y":0}},{"head":{"x":82,"y":-12},"left":{"x":323,"y":-136},"right":{"x":395,"y":137},"body":{"x":112,"y":0}},{"head":{"x":92,"y":-13},"left":{"x":324,"y":-124},"right":{"x":384,"y":134},"body":{"x":114,"y":-1}},{"head":{"x":103,"y":-13},"left":{"x":322,"y":-112},"right":{"x":367,"y":129},"body":{"x":115,"y":-1}},{"head":{"x":116,"y":-13},"left":{"x":315,"y":-101},"right":{"x":344,"y":121},"body":{"x":115,"y":-1}},{"head":{"x":129,"y":-13},"left":{"x":305,"y":-92},"right":{"x":317,"y":112},"body":{"x":116,"y":0}},{"head":{"x":144,"y":-13},"left":{"x":291,"y":-86},"right":{"x":289,"y":101},"body":{"x":119,"y":1}},{"head":{"x":158,"y":-12},"left":{"x":273,"y":-82},"right":{"x":259,"y":91},"body":{"x":122,"y":3}},{"head":{"x":173,"y":-11},"left":{"x":252,"y":-79},"right":{"x":229,"y":83},"body":{"x":126,"y":6}},{"head":{"x":187,"y":-9},"left":{"x":232,"y":-78},"right":{"x":199,"y":76},"body":{"x":128,"y":8}},{"head":{"x":200,"y":-8},"left":{"x":213,"y":-80},"right":{"x":167,"y":71},"body":{"x":131,"y":9}},{"head":{"x":210,"y":-6},"left":{"x":194,"y":-82},"right":{"x":135,"y":67},"body":{"x":133,"y":10}},{"head":{"x":218,"y":-5},"left":{"x":177,"y":-86},"right":{"x":101,"y":64},"body":{"x":134,"y":9}},{"head":{"x":223,"y":-4},"left":{"x":161,"y":-92},"right":{"x":65,"y":62},"body":{"x":131,"y":7}},{"head":{"x":226,"y":-3},"left":{"x":147,"y":-100},"right":{"x":28,"y":62},"body":{"x":125,"y":4}},{"head":{"x":227,"y":-2},"left":{"x":134,"y":-108},"right":{"x":-4,"y":66},"body":{"x":119,"y":1}},{"head":{"x":227,"y":-1},"left":{"x":118,"y":-118},"right":{"x":-23,"y":79},"body":{"x":112,"y":-1}},{"head":{"x":228,"y":2},"left":{"x":99,"y":-128},"right":{"x":-33,"y":99},"body":{"x":104,"y":-3}},{"head":{"x":228,"y":5},"left":{"x":79,"y":-135},"right":{"x":-39,"y":118},"body":{"x":96,"y":-5}},{"head":{"x":228,"y":9},"left":{"x":58,"y":-138},"right":{"x":-42,"y":134},"body":{"x":89,"y":-7}},{"head":{"x":229,"y":13},"left":{"x":38,"y":-137},"right":{"x":-41,"y":145},"body":{"x":83,"y":-9}},{"head":{"x":229,"y":17},"left":{"x":20,"y":-133},"right":{"x":-38,"y":152},"body":{"x":77,"y":-11}},{"head":{"x":228,"y":19},"left":{"x":6,"y":-131},"right":{"x":-35,"y":160},"body":{"x":72,"y":-12}},{"head":{"x":225,"y":19},"left":{"x":-2,"y":-130},"right":{"x":-37,"y":168},"body":{"x":67,"y":-12}},{"head":{"x":218,"y":19},"left":{"x":-6,"y":-132},"right":{"x":-41,"y":174},"body":{"x":61,"y":-11}},{"head":{"x":207,"y":18},"left":{"x":-6,"y":-134},"right":{"x":-46,"y":178},"body":{"x":56,"y":-11}},{"head":{"x":193,"y":16},"left":{"x":-6,"y":-137},"right":{"x":-45,"y":183},"body":{"x":49,"y":-11}},{"head":{"x":176,"y":14},"left":{"x":-3,"y":-141},"right":{"x":-35,"y":194},"body":{"x":43,"y":-10}},{"head":{"x":155,"y":12},"left":{"x":0,"y":-143},"right":{"x":-25,"y":202},"body":{"x":36,"y":-8}},{"head":{"x":133,"y":9},"left":{"x":4,"y":-144},"right":{"x":-13,"y":205},"body":{"x":31,"y":-5}},{"head":{"x":109,"y":4},"left":{"x":7,"y":-142},"right":{"x":1,"y":200},"body":{"x":26,"y":-1}},{"head":{"x":84,"y":0},"left":{"x":9,"y":-136},"right":{"x":18,"y":189},"body":{"x":23,"y":3}},{"head":{"x":60,"y":-4},"left":{"x":11,"y":-127},"right":{"x":35,"y":172},"body":{"x":21,"y":6}},{"head":{"x":35,"y":-7},"left":{"x":12,"y":-115},"right":{"x":49,"y":149},"body":{"x":20,"y":9}},{"head":{"x":12,"y":-9},"left":{"x":13,"y":-99},"right":{"x":60,"y":123},"body":{"x":18,"y":11}},{"head":{"x":-10,"y":-11},"left":{"x":13,"y":-81},"right":{"x":69,"y":96},"body":{"x":17,"y":14}},{"head":{"x":-31,"y":-13},"left":{"x":14,"y":-62},"right":{"x":74,"y":68},"body":{"x":15,"y":15}},{"head":{"x":-51,"y":-14},"left":{"x":17,"y":-42},"right":{"x":76,"y":43},"body":{"x":12,"y":14}},{"head":{"x":-70,"y":-15},"left":{"x":21,"y":-22},"right":{"x":75,"y":20},"body":{"x":8,"y":13}},{"head":{"x":-87,"y":-15},"left":{"x":26,"y":-3},"right":{"x":73,"y":0},"body":{"x":4,"y":11}},{"head":{"x":-103,"y":-14},"left":{"x":31,"y":18},"right":{"x":73,"y":-18},"body":{"x":-2,"y":8}},{"head":{"x":-117,"y":-12},"left":{"x":34,"y":39},"right":{"x":74,"y":-35},"body":{"x":-8,"y":4}},{"head":{"x":-129,"y":-9},"left":{"x":30,"y":63},"right":{"x":76,"y":-52},"body":{"x":-15,"y":1}},{"head":{"x":-139,"y":-6},"left":{"x":23,"y":87},"right":{"x":75,"y":-70},"body":{"x":-23,"y":-3}},{"head":{"x":-147,"y":-2},"left":{"x":15,"y":110},"right":{"x":72,"y":-91},"body":{"x":-31,"y":-6}},{"head":{"x":-154,"y":1},"left":{"x":7,"y":132},"right":{"x":66,"y":-114},"body":{"x":-39,"y":-8}},{"head":{"x":-158,"y":5},"left":{"x":-1,"y":152},"right":{"x":56,"y":-138},"body":{"x":-46,"y":-11}},{"head":{"x":-162,"y":7},"left":{"x":-9,"y":169},"right":{"x":43,"y":-162},"body":{"x":-53,"y":-13}},{"head":{"x":-164,"y":7},"left":{"x":-16,"y":183},"right":{"x":25,"y":-183},"body":{"x":-60,"y":-14}},{"head":{"x":-165,"y":6},"left":{"x":-23,"y":194},"right":{"x":4,"y":-201},"body":{"x":-67,"y":-15}},{"head":{"x":-164,"y":4},"left":{"x":-29,"y":200},"right":{"x":-21,"y":-215},"body":{"x":-74,"y":-15}},{"head":{"x":-163,"y":0},"left":{"x":-36,"y":202},"right":{"x":-49,"y":-224},"body":{"x":-80,"y":-15}},{"head":{"x":-161,"y":-3},"left":{"x":-44,"y":201},"right":{"x":-77,"y":-228},"body":{"x":-86,"y":-13}},{"head":{"x":-158,"y":-6},"left":{"x":-54,"y":197},"right":{"x":-105,"y":-228},"body":{"x":-91,"y":-11}},{"head":{"x":-155,"y":-8},"left":{"x":-65,"y":190},"right":{"x":-130,"y":-224},"body":{"x":-95,"y":-8}},{"head":{"x":-151,"y":-11},"left":{"x":-77,"y":182},"right":{"x":-153,"y":-217},"body":{"x":-99,"y":-6}},{"head":{"x":-146,"y":-13},"left":{"x":-90,"y":172},"right":{"x":-174,"y":-208},"body":{"x":-103,"y":-4}},{"head":{"x":-141,"y":-15},"left":{"x":-102,"y":159},"right":{"x":-192,"y":-199},"body":{"x":-106,"y":-2}},{"head":{"x":-136,"y":-16},"left":{"x":-114,"y":145},"right":{"x":-210,"y":-190},"body":{"x":-108,"y":-1}},{"head":{"x":-130,"y":-17},"left":{"x":-123,"y":130},"right":{"x":-228,"y":-179},"body":{"x":-108,"y":-1}},{"head":{"x":-124,"y":-18},"left":{"x":-132,"y":114},"right":{"x":-244,"y":-167},"body":{"x":-108,"y":-1}},{"head":{"x":-119,"y":-18},"left":{"x":-138,"y":97},"right":{"x":-259,"y":-153},"body":{"x":-108,"y":-1}},{"head":{"x":-114,"y":-17},"left":{"x":-143,"y":81},"right":{"x":-271,"y":-135},"body":{"x":-106,"y":-2}},{"head":{"x":-109,"y":-16},"left":{"x":-147,"y":65},"right":{"x":-281,"y":-115},"body":{"x":-104,"y":-2}},{"head":{"x":-105,"y":-15},"left":{"x":-149,"y":49},"right":{"x":-286,"y":-95},"body":{"x":-101,"y":-3}},{"head":{"x":-101,"y":-14},"left":{"x":-150,"y":34},"right":{"x":-285,"y":-78},"body":{"x":-97,"y":-3}},{"head":{"x":-99,"y":-13},"left":{"x":-150,"y":19},"right":{"x":-279,"y":-65},"body":{"x":-93,"y":-4}},{"head":{"x":-96,"y":-13},"left":{"x":-150,"y":5},"right":{"x":-268,"y":-54},"body":{"x":-88,"y":-5}},{"head":{"x":-94,"y":-13},"left":{"x":-148,"y":-7},"right":{"x":-255,"y":-46},"body":{"x":-84,"y":-6}},{"head":{"x":-91,"y":-12},"left":{"x":-145,"y":-17},"right":{"x":-243,"y":-39},"body":{"x":-80,"y":-8}},{"head":{"x":-89,"y":-12},"left":{"x":-140,"y":-25},"right":{"x":-232,"y":-33},"body":{"x":-76,"y":-9}},{"head":{"x":-86,"y":-12},"left":{"x":-133,"y":-31},"right":{"x":-221,"y":-29},"body":{"x":-72,"y":-10}},{"head":{"x":-83,"y":-11},"left":{"x":-124,"y":-35},"right":{"x":-205,"y":-26},"body":{"x":-67,"y":-11}},{"head":{"x":-80,"y":-11},"left":{"x":-112,"y":-37},"right":{"x":-184,"y":-24},"body":{"x":-61,"y":-11}},{"head":{"x":-76,"y":-9},"left":{"x":-99,"y":-37},"right":{"x":-162,"y":-21},"body":{"x":-55,"y":-12}},{"head":{"x":-72,"y":-8},"left":{"x":-84,"y":-36},"right":{"x":-138,"y":-18},"body":{"x":-48,"y":-12}},{"head":{"x":-66,"y":-7},"left":{"x":-68,"y":-33},"right":{"x":-115,"y":-15},"body":{"x":-43,"y":-12}},{"head":{"x":-61,"y":-6},"left":{"x":-53,"y":-29},"right":{"x":-94,"y":-14},"body":{"x":-38,"y":-10}},{"head":{"x":-56,"y":-6},"left":{"x":-39,"y":-24},"right":{"x":-77,"y":-16},"body":{"x":-34,"y":-10}},{"head":{"x":-51,"y":-7},"left":{"x":-25,"y":-18},"right":{"x":-60,"y":-23},"body":{"x":-31,"y":-10}},{"head":{"x":-46,"y":-9},"left":{"x":-12,"y":-12},"right":{"x":-39,"y":-33},"body":{"x":-26,"y":-9}},{"head":{"x":-42,"y":-10},"left":{"x":1,"y":-5},"right":{"x":-17,"y":-41},"body":{"x":-19,"y":-7}},{"head":{"x":-38,"y":-11},"left":{"x":13,"y":3},"right":{"x":6,"y":-42},"body":{"x":-13,"y":-6}},{"head":{"x":-33,"y":-12},"left":{"x":22,"y":10},"right":{"x":34,"y":-40},"body":{"x":-7,"y":-6}},{"head":{"x":-27,"y":-13},"left":{"x":29,"y":18},"right":{"x":67,"y":-37},"body":{"x":-1,"y":-4}},{"head":{"x":-21,"y":-14},"left":{"x":34,"y":26},"right":{"x":100,"y":-32},"body":{"x":6,"y":-2}},{"head":{"x":-14,"y":-14},"left":{"x":37,"y":34},"right":{"x":127,"y":-29},"body":{"x":12,"y":-2}},{"head":{"x":-8,"y":-14},"left":{"x":39,"y":41},"right":{"x":148,"y":-28},"body":{"x":18,"y":-1}},{"head":{"x":-2,"y":-14},"left":{"x":39,"y":47},"right":{"x":162,"y":-30},"body":{"x":24,"y":-1}},{"head":{"x":3,"y":-14},"left":{"x":38,"y":52},"right":{"x":170,"y":-31},"body":{"x":30,"y":-1}},{"head":{"x":9,"y":-13},"left":{"x":38,"y":55},"right":{"x":172,"y":-29},"body":{"x":34,"y":-1}},{"head":{"x":16,"y":-11},"left":{"x":38,"y":56},"right":{"x":171,"y":-25},"body":{"x":38,"y":-1}},{"head":{"x":23,"y":-10},"left":{"x":39,"y":55},"right":{"x":167,"y":-20},"body":{"x":41,"y":-1}},{"head":{"x":32,"y":-8},"left":{"x":40,"y":53},"right":{"x":161,"y":-16},"body":{"x":45,"y":-1}},{"head":{"x":41,"y":-7},"left":{"x":42,"y":49},"right":{"x":155,"y":-11},"body":{"x":49,"y":0}},{"head":{"x":51,"y":-5},"left":{"x":44,"y":44},"right":{"x":149,"y":-6},"body":{"x":54,"y":0}},{"head":{"x":60,"y":-4},"left":{"x":46,"y":37},"right":{"x":143,"y":3},"body":{"x":58,"y":1}},{"head":{"x":70,"y":-3},"left":{"x":47,"y":27},"right":{"x":136,"y":14},"body":{"x":61,"y":1}},{"head":{"x":80,"y":-2},"left":{"x":49,"y":15},"right":{"x":129,"y":27},"body":{"x":63,"y":1}},{"head":{"x":89,"y":-1},"left":{"x":50,"y":1},"right":{"x":121,"y":41},"body":{"x":64,"y":1}},{"head":{"x":96,"y":0},"left":{"x":52,"y":-13},"right":{"x":109,"y":54},"body":{"x":64,"y":2}},{"head":{"x":103,"y":0},"left":{"x":55,"y":-29},"right":{"x":94,"y":65},"body":{"x":63,"y":2}},{"head":{"x":108,"y":1},"left":{"x":58,"y":-44},"right":{"x":77,"y":75},"body":{"x":62,"y":2}},{"head":{"x":113,"y":3},"left":{"x":63,"y":-59},"right":{"x":58,"y":83},"body":{"x":61,"y":3}},{"head":{"x":118,"y":4},"left":{"x":69,"y":-74},"right":{"x":40,"y":91},"body":{"x":60,"y":3}},{"head":{"x":123,"y":5},"left":{"x":76,"y":-88},"right":{"x":23,"y":99},"body":{"x":59,"y":4}},{"head":{"x":128,"y":7},"left":{"x":82,"y":-101},"right":{"x":10,"y":108},"body":{"x":58,"y":5}},{"head":{"x":132,"y":8},"left":{"x":86,"y":-114},"right":{"x":0,"y":116},"body":{"x":58,"y":5}},{"head":{"x":135,"y":10},"left":{"x":89,"y":-125},"right":{"x":-6,"y":125},"body":{"x":57,"y":6}},{"head":{"x":137,"y":11},"left":{"x":90,"y":-135},"right":{"x":-9,"y":133},"body":{"x":56,"y":5}},{"head":{"x":137,"y":12},"left":{"x":90,"y":-144},"right":{"x":-12,"y":140},"body":{"x":55,"y":5}},{"head":{"x":136,"y":13},"left":{"x":90,"y":-150},"right":{"x":-14,"y":145},"body":{"x":54,"y":4}},{"head":{"x":134,"y":14},"left":{"x":90,"y":-154},"right":{"x":-17,"y":148},"body":{"x":53,"y":4}},{"head":{"x":130,"y":14},"left":{"x":89,"y":-156},"right":{"x":-19,"y":150},"body":{"x":51,"y":4}},{"head":{"x":125,"y":15},"left":{"x":88,"y":-156},"right":{"x":-19,"y":151},"body":{"x":50,"y":4}},{"head":{"x":119,"y":15},"left":{"x":87,"y":-153},"right":{"x":-16,"y":152},"body":{"x":49,"y":4}},{"head":{"x":112,"y":15},"left":{"x":86,"y":-148},"right":{"x":-12,"y":151},"body":{"x":48,"y":3}},{"head":{"x":105,"y":15},"left":{"x":84,"y":-141},"right":{"x":-7,"y":148},"body":{"x":48,"y":3}},{"head":{"x":98,"y":14},"left":{"x":83,"y":-132},"right":{"x":0,"y":143},"body":{"x":48,"y":3}},{"head":{"x":89,"y":13},"left":{"x":79,"y":-122},"right":{"x":9,"y":135},"body":{"x":47,"y":4}},{"head":{"x":80,"y":12},"left":{"x":74,"y":-112},"right":{"x":18,"y":124},"body":{"x":46,"y":4}},{"head":{"x":71,"y":11},"left":{"x":68,"y":-100},"right":{"x":27,"y":112},"body":{"x":45,"y":5}},{"head":{"x":62,"y":10},"left":{"x":61,"y":-87},"right":{"x":37,"y":98},"body":{"x":43,"y":5}},{"head":{"x":53,"y":9},"left":{"x":54,"y":-73},"right":{"x":46,"y":84},"body":{"x":41,"y":6}},{"head":{"x":44,"y":7},"left":{"x":48,"y":-59},"right":{"x":54,"y":69},"body":{"x":39,"y":7}},{"head":{"x":36,"y":6},"left":{"x":42,"y":-43},"right":{"x":62,"y":54},"body":{"x":37,"y":7}},{"head":{"x":28,"y":4},"left":{"x":37,"y":-28},"right":{"x":69,"y":40},"body":{"x":34,"y":8}},{"head":{"x":21,"y":3},"left":{"x":32,"y":-12},"right":{"x":75,"y":26},"body":{"x":31,"y":7}},{"head":{"x":14,"y":2},"left":{"x":28,"y":3},"right":{"x":81,"y":14},"body":{"x":27,"y":7}},{"head":{"x":8,"y":1},"left":{"x":22,"y":18},"right":{"x":86,"y":2},"body":{"x":24,"y":6}},{"head":{"x":2,"y":-1},"left":{"x":16,"y":31},"right":{"x":89,"y":-9},"body":{"x":20,"y":5}},{"head":{"x":-3,"y":-1},"left":{"x":9,"y":43},"right":{"x":90,"y":-19},"body":{"x":16,"y":3}},{"head":{"x":-8,"y":-2},"left":{"x":3,"y":54},"right":{"x":90,"y":-29},"body":{"x":12,"y":2}},{"head":{"x":-13,"y":-3},"left":{"x":-2,"y":64},"right":{"x":87,"y":-38},"body":{"x":7,"y":1}},{"head":{"x":-18,"y":-3},"left":{"x":-6,"y":71},"right":{"x":84,"y":-46},"body":{"x":3,"y":0}},{"head":{"x":-22,"y":-3},"left":{"x":-11,"y":77},"right":{"x":78,"y":-54},"body":{"x":-1,"y":-1}},{"head":{"x":-25,"y":-2},"left":{"x":-14,"y":82},"right":{"x":70,"y":-61},"body":{"x":-5,"y":-2}},{"head":{"x":-29,"y":-2},"left":{"x":-17,"y":85},"right":{"x":61,"y":-66},"body":{"x":-9,"y":-3}},{"head":{"x":-32,"y":-2},"left":{"x":-20,"y":85},"right":{"x":50,"y":-70},"body":{"x":-13,"y":-3}},{"head":{"x":-35,"y":-3},"left":{"x":-22,"y":85},"right":{"x":38,"y":-73},"body":{"x":-16,"y":-4}},{"head":{"x":-38,"y":-4},"left":{"x":-25,"y":82},"right":{"x":24,"y":-74},"body":{"x":-20,"y":-4}},{"head":{"x":-40,"y":-5},"left":{"x":-27,"y":77},"right":{"x":10,"y":-73},"body":{"x":-23,"y":-4}},{"head":{"x":-42,"y":-6},"left":{"x":-29,"y":72},"right":{"x":-5,"y":-72},"body":{"x":-26,"y":-4}},{"head":{"x":-44,"y":-8},"left":{"x":-32,"y":65},"right":{"x":-19,"y":-69},"body":{"x":-28,"y":-4}},{"head":{"x":-46,"y":-8},"left":{"x":-35,"y":57},"right":{"x":-34,"y":-66},"body":{"x":-30,"y":-4}},{"head":{"x":-48,"y":-9},"left":{"x":-38,"y":49},"right":{"x":-48,"y":-62},"body":{"x":-32,"y":-3}},{"head":{"x":-49,"y":-10},"left":{"x":-40,"y":41},"right":{"x":-61,"y":-58},"body":{"x":-34,"y":-3}},{"head":{"x":-50,"y":-10},"left":{"x":-42,"y":33},"right":{"x":-73,"y":-53},"body":{"x":-36,"y":-3}},{"head":{"x":-51,"y":-10},"left":{"x":-43,"y":25},"right":{"x":-83,"y":-50},"body":{"x":-38,"y":-2}},{"head":{"x":-52,"y":-11},"left":{"x":-44,"y":17},"right":{"x":-91,"y":-46},"body":{"x":-40,"y":-2}},{"head":{"x":-52,"y":-10},"left":{"x":-45,"y":10},"right":{"x":-95,"y":-44},"body":{"x":-41,"y":-2}},{"head":{"x":-53,"y":-10},"left":{"x":-45,"y":4},"right":{"x":-97,"y":-42},"body":{"x":-43,"y":-2}},{"head":{"x":-54,"y":-10},"left":{"x":-45,"y":-2},"right":{"x":-95,"y":-41},"body":{"x":-45,"y":-2}},{"head":{"x":-54,"y":-9},"left":{"x":-44,"y":-6},"right":{"x":-91,"y":-41},"body":{"x":-46,"y":-2}},{"head":{"x":-55,"y":-9},"left":{"x":-44,"y":-9},"right":{"x":-84,"y":-41},"body":{"x":-47,"y":-3}},{"head":{"x":-55,"y":-8},"left":{"x":-45,"y":-12},"right":{"x":-75,"y":-42},"body":{"x":-48,"y":-3}},{"head":{"x":-55,"y":-8},"left":{"x":-46,"y":-12},"right":{"x":-66,"y":-43},"body":{"x":-48,"y":-4}},{"head":{"x":-55,"y":-8},"left":{"x":-47,"y":-12},"right":{"x":-56,"y":-45},"body":{"x":-47,"y":-5}},{"head":{"x":-55,"y":-7},"left":{"x":-48,"y":-11},"right":{"x":-46,"y":-46},"body":{"x":-46,"y":-6}}],"windup":245},"checksum":706462394}