{"fling":{"grip":"hat","poses":[{"head":{"x":15,"y":3},"left":{"x":0,"y":0},"right":{"x":0,"y":0},"body":{"x":0,"y":0}},{"head":{"x":24,"y":6},"left":{"x":0,"y":0},"right":{"x":0,"y":0},"body":{"x":0,"y":0}},{"head":{"x":31,"y":7},"left":{"x":0,"y":0},"right":{"x":0,"y":0},"body":{"x":0,"y":0}},{"head":{"x":35,"y":8},"left":{"x":0,"y":0},"right":{"x":0,"y":0},"body":{"x":0,"y":0}},{"head":{"x":49,"y":18},"left":{"x":0,"y":0},"right":{"x":0,"y":0},"body":{"x":0,"y":0}},{"head":{"x":59,"y":25},"left":{"x":0,"y":0},"right":{"x":0,"y":0},"body":{"x":0,"y":0}},{"head":{"x":65,"y":29},"left":{"x":0,"y":0},"right":{"x":0,"y":0},"body":{"x":-1,"y":0}},{"head":{"x":70,"y":32},"left":{"x":0,"y":1},"right":{"x":0,"y":-1},"body":{"x":-2,"y":0}},{"head":{"x":79,"y":47},"left":{"x":0,"y":1},"right":{"x":0,"y":-1},"body":{"x":-2,"y":1}},{"head":{"x":85,"y":57},"left":{"x":0,"y":1},"right":{"x":0,"y":-1},"body":{"x":0,"y":1}},{"head":{"x":89,"y":64},"left":{"x":0,"y":0},"right":{"x":0,"y":0},"body":{"x":2,"y":3}},{"head":{"x":92,"y":68},"left":{"x":-1,"y":-2},"right":{"x":0,"y":2},"body":{"x":5,"y":5}},{"head":{"x":94,"y":86},"left":{"x":-2,"y":-4},"right":{"x":0,"y":4},"body":{"x":7,"y":8}},{"head":{"x":95,"y":97},"left":{"x":-3,"y":-7},"right":{"x":0,"y":7},"body":{"x":10,"y":11}},{"head":{"x":96,"y":105},"left":{"x":-4,"y":-11},"right":{"x":-1,"y":11},"body":{"x":13,"y":15}},{"head":{"x":96,"y":111},"left":{"x":-4,"y":-16},"right":{"x":1,"y":16},"body":{"x":16,"y":21}},{"head":{"x":97,"y":114},"left":{"x":-4,"y":-21},"right":{"x":4,"y":21},"body":{"x":18,"y":27}},{"head":{"x":97,"y":117},"left":{"x":-3,"y":-26},"right":{"x":8,"y":26},"body":{"x":20,"y":31}},{"head":{"x":97,"y":118},"left":{"x":-1,"y":-31},"right":{"x":11,"y":32},"body":{"x":21,"y":38}},{"head":{"x":89,"y":135},"left":{"x":2,"y":-35},"right":{"x":15,"y":39},"body":{"x":21,"y":46}},{"head":{"x":83,"y":147},"left":{"x":6,"y":-38},"right":{"x":19,"y":46},"body":{"x":20,"y":52}},{"head":{"x":79,"y":154},"left":{"x":11,"y":-40},"right":{"x":22,"y":55},"body":{"x":20,"y":57}},{"head":{"x":66,"y":166},"left":{"x":16,"y":-42},"right":{"x":26,"y":65},"body":{"x":22,"y":59}},{"head":{"x":58,"y":175},"left":{"x":21,"y":-43},"right":{"x":28,"y":77},"body":{"x":24,"y":60}},{"head":{"x":52,"y":180},"left":{"x":27,"y":-43},"right":{"x":30,"y":91},"body":{"x":27,"y":62}},{"head":{"x":48,"y":184},"left":{"x":32,"y":-44},"right":{"x":31,"y":106},"body":{"x":28,"y":64}},{"head":{"x":33,"y":189},"left":{"x":37,"y":-43},"right":{"x":32,"y":124},"body":{"x":26,"y":66}},{"head":{"x":23,"y":193},"left":{"x":42,"y":-42},"right":{"x":31,"y":142},"body":{"x":25,"y":67}},{"head":{"x":17,"y":195},"left":{"x":46,"y":-40},"right":{"x":29,"y":162},"body":{"x":25,"y":66}},{"head":{"x":12,"y":197},"left":{"x":50,"y":-39},"right":{"x":26,"y":182},"body":{"x":28,"y":66}},{"head":{"x":-6,"y":195},"left":{"x":57,"y":-41},"right":{"x":22,"y":200},"body":{"x":32,"y":66}},{"head":{"x":-18,"y":193},"left":{"x":66,"y":-44},"right":{"x":18,"y":217},"body":{"x":35,"y":68}},{"head":{"x":-26,"y":192},"left":{"x":77,"y":-49},"right":{"x":12,"y":233},"body":{"x":38,"y":71}},{"head":{"x":-31,"y":192},"left":{"x":88,"y":-55},"right":{"x":3,"y":248},"body":{"x":41,"y":74}},{"head":{"x":-47,"y":181},"left":{"x":98,"y":-62},"right":{"x":-7,"y":261},"body":{"x":43,"y":77}},{"head":{"x":-58,"y":174},"left":{"x":107,"y":-67},"right":{"x":-18,"y":273},"body":{"x":45,"y":79}},{"head":{"x":-66,"y":169},"left":{"x":114,"y":-72},"right":{"x":-28,"y":282},"body":{"x":49,"y":81}},{"head":{"x":-71,"y":165},"left":{"x":121,"y":-76},"right":{"x":-36,"y":289},"body":{"x":51,"y":79}},{"head":{"x":-74,"y":163},"left":{"x":126,"y":-77},"right":{"x":-39,"y":291},"body":{"x":49,"y":74}},{"head":{"x":-76,"y":162},"left":{"x":129,"y":-74},"right":{"x":-38,"y":290},"body":{"x":44,"y":71}},{"head":{"x":-84,"y":144},"left":{"x":130,"y":-66},"right":{"x":-34,"y":285},"body":{"x":37,"y":69}},{"head":{"x":-89,"y":133},"left":{"x":129,"y":-53},"right":{"x":-30,"y":275},"body":{"x":28,"y":64}},{"head":{"x":-92,"y":125},"left":{"x":126,"y":-36},"right":{"x":-26,"y":261},"body":{"x":20,"y":61}},{"head":{"x":-95,"y":120},"left":{"x":121,"y":-17},"right":{"x":-21,"y":242},"body":{"x":12,"y":59}},{"head":{"x":-94,"y":102},"left":{"x":117,"y":1},"right":{"x":-18,"y":219},"body":{"x":6,"y":57}},{"head":{"x":-94,"y":90},"left":{"x":114,"y":16},"right":{"x":-15,"y":191},"body":{"x":1,"y":56}},{"head":{"x":-94,"y":82},"left":{"x":110,"y":30},"right":{"x":-14,"y":158},"body":{"x":-6,"y":53}},{"head":{"x":-94,"y":77},"left":{"x":102,"y":48},"right":{"x":-16,"y":121},"body":{"x":-15,"y":47}},{"head":{"x":-88,"y":62},"left":{"x":89,"y":68},"right":{"x":-20,"y":83},"body":{"x":-21,"y":42}},{"head":{"x":-83,"y":53},"left":{"x":72,"y":89},"right":{"x":-24,"y":44},"body":{"x":-26,"y":38}},{"head":{"x":-80,"y":46},"left":{"x":53,"y":110},"right":{"x":-27,"y":3},"body":{"x":-31,"y":34}},{"head":{"x":-78,"y":42},"left":{"x":34,"y":127},"right":{"x":-28,"y":-36},"body":{"x":-36,"y":28}},{"head":{"x":-66,"y":31},"left":{"x":15,"y":142},"right":{"x":-28,"y":-71},"body":{"x":-41,"y":21}},{"head":{"x":-57,"y":24},"left":{"x":-3,"y":152},"right":{"x":-29,"y":-103},"body":{"x":-45,"y":13}},{"head":{"x":-52,"y":19},"left":{"x":-19,"y":159},"right":{"x":-30,"y":-132},"body":{"x":-51,"y":8}},{"head":{"x":-48,"y":15},"left":{"x":-32,"y":161},"right":{"x":-33,"y":-159},"body":{"x":-57,"y":2}},{"head":{"x":-28,"y":11},"left":{"x":-49,"y":161},"right":{"x":-37,"y":-181},"body":{"x":-61,"y":-4}},{"head":{"x":-15,"y":7},"left":{"x":-75,"y":163},"right":{"x":-42,"y":-199},"body":{"x":-64,"y":-10}},{"head":{"x":-6,"y":5},"left":{"x":-102,"y":163},"right":{"x":-48,"y":-212},"body":{"x":-65,"y":-14}},{"head":{"x":0,"y":4},"left":{"x":-124,"y":163},"right":{"x":-55,"y":-222},"body":{"x":-65,"y":-19}},{"head":{"x":15,"y":7},"left":{"x":-139,"y":162},"right":{"x":-62,"y":-228},"body":{"x":-63,"y":-23}},{"head":{"x":26,"y":8},"left":{"x":-148,"y":160},"right":{"x":-70,"y":-232},"body":{"x":-61,"y":-26}},{"head":{"x":33,"y":10},"left":{"x":-154,"y":153},"right":{"x":-78,"y":-232},"body":{"x":-57,"y":-28}},{"head":{"x":38,"y":11},"left":{"x":-159,"y":139},"right":{"x":-86,"y":-228},"body":{"x":-51,"y":-31}},{"head":{"x":41,"y":11},"left":{"x":-163,"y":119},"right":{"x":-93,"y":-220},"body":{"x":-45,"y":-34}},{"head":{"x":43,"y":11},"left":{"x":-164,"y":94},"right":{"x":-98,"y":-207},"body":{"x":-38,"y":-35}},{"head":{"x":57,"y":22},"left":{"x":-164,"y":66},"right":{"x":-101,"y":-191},"body":{"x":-31,"y":-31}},{"head":{"x":65,"y":30},"left":{"x":-161,"y":37},"right":{"x":-102,"y":-171},"body":{"x":-26,"y":-28}},{"head":{"x":71,"y":35},"left":{"x":-155,"y":8},"right":{"x":-100,"y":-150},"body":{"x":-20,"y":-25}},{"head":{"x":75,"y":38},"left":{"x":-147,"y":-20},"right":{"x":-96,"y":-127},"body":{"x":-14,"y":-20}},{"head":{"x":83,"y":53},"left":{"x":-137,"y":-45},"right":{"x":-89,"y":-105},"body":{"x":-8,"y":-15}},{"head":{"x":88,"y":64},"left":{"x":-125,"y":-68},"right":{"x":-79,"y":-83},"body":{"x":-3,"y":-11}},{"head":{"x":92,"y":71},"left":{"x":-111,"y":-89},"right":{"x":-68,"y":-61},"body":{"x":1,"y":-6}},{"head":{"x":94,"y":75},"left":{"x":-93,"y":-106},"right":{"x":-56,"y":-39},"body":{"x":2,"y":-2}},{"head":{"x":94,"y":93},"left":{"x":-73,"y":-119},"right":{"x":-43,"y":-17},"body":{"x":3,"y":2}},{"head":{"x":95,"y":106},"left":{"x":-49,"y":-129},"right":{"x":-29,"y":5},"body":{"x":4,"y":7}},{"head":{"x":95,"y":114},"left":{"x":-24,"y":-135},"right":{"x":-12,"y":26},"body":{"x":6,"y":13}},{"head":{"x":95,"y":119},"left":{"x":0,"y":-140},"right":{"x":7,"y":46},"body":{"x":8,"y":19}},{"head":{"x":88,"y":135},"left":{"x":23,"y":-144},"right":{"x":24,"y":63},"body":{"x":11,"y":26}},{"head":{"x":84,"y":145},"left":{"x":43,"y":-146},"right":{"x":41,"y":77},"body":{"x":13,"y":33}},{"head":{"x":81,"y":152},"left":{"x":61,"y":-147},"right":{"x":55,"y":89},"body":{"x":14,"y":40}},{"head":{"x":79,"y":157},"left":{"x":75,"y":-144},"right":{"x":69,"y":99},"body":{"x":15,"y":48}},{"head":{"x":63,"y":169},"left":{"x":87,"y":-138},"right":{"x":81,"y":109},"body":{"x":17,"y":54}},{"head":{"x":53,"y":178},"left":{"x":97,"y":-128},"right":{"x":92,"y":121},"body":{"x":19,"y":60}},{"head":{"x":46,"y":183},"left":{"x":105,"y":-114},"right":{"x":100,"y":135},"body":{"x":22,"y":66}},{"head":{"x":41,"y":187},"left":{"x":111,"y":-97},"right":{"x":106,"y":148},"body":{"x":26,"y":73}},{"head":{"x":29,"y":191},"left":{"x":115,"y":-76},"right":{"x":109,"y":161},"body":{"x":29,"y":78}},{"head":{"x":21,"y":194},"left":{"x":118,"y":-54},"right":{"x":110,"y":172},"body":{"x":32,"y":81}},{"head":{"x":15,"y":196},"left":{"x":118,"y":-30},"right":{"x":107,"y":182},"body":{"x":36,"y":85}},{"head":{"x":12,"y":197},"left":{"x":116,"y":-9},"right":{"x":103,"y":190},"body":{"x":41,"y":91}},{"head":{"x":-7,"y":195},"left":{"x":110,"y":10},"right":{"x":96,"y":198},"body":{"x":47,"y":96}},{"head":{"x":-19,"y":193},"left":{"x":102,"y":25},"right":{"x":88,"y":206},"body":{"x":55,"y":101}},{"head":{"x":-27,"y":192},"left":{"x":94,"y":34},"right":{"x":78,"y":214},"body":{"x":62,"y":107}},{"head":{"x":-33,"y":191},"left":{"x":87,"y":39},"right":{"x":66,"y":223},"body":{"x":69,"y":110}},{"head":{"x":-47,"y":183},"left":{"x":83,"y":41},"right":{"x":52,"y":232},"body":{"x":75,"y":109}},{"head":{"x":-57,"y":177},"left":{"x":81,"y":43},"right":{"x":37,"y":240},"body":{"x":78,"y":106}},{"head":{"x":-63,"y":173},"left":{"x":80,"y":44},"right":{"x":24,"y":247},"body":{"x":79,"y":102}},{"head":{"x":-67,"y":170},"left":{"x":78,"y":47},"right":{"x":15,"y":255},"body":{"x":76,"y":97}},{"head":{"x":-76,"y":159},"left":{"x":76,"y":53},"right":{"x":12,"y":264},"body":{"x":72,"y":91}},{"head":{"x":-81,"y":152},"left":{"x":73,"y":61},"right":{"x":10,"y":269},"body":{"x":67,"y":88}},{"head":{"x":-85,"y":147},"left":{"x":70,"y":71},"right":{"x":10,"y":269},"body":{"x":62,"y":86}},{"head":{"x":-88,"y":144},"left":{"x":69,"y":83},"right":{"x":11,"y":263},"body":{"x":56,"y":81}},{"head":{"x":-92,"y":129},"left":{"x":69,"y":94},"right":{"x":12,"y":251},"body":{"x":48,"y":76}},{"head":{"x":-94,"y":120},"left":{"x":71,"y":104},"right":{"x":13,"y":233},"body":{"x":40,"y":72}},{"head":{"x":-96,"y":113},"left":{"x":73,"y":111},"right":{"x":13,"y":211},"body":{"x":32,"y":67}},{"head":{"x":-97,"y":108},"left":{"x":74,"y":115},"right":{"x":10,"y":185},"body":{"x":21,"y":61}},{"head":{"x":-94,"y":90},"left":{"x":74,"y":118},"right":{"x":6,"y":157},"body":{"x":11,"y":54}},{"head":{"x":-92,"y":77},"left":{"x":68,"y":122},"right":{"x":2,"y":128},"body":{"x":1,"y":48}},{"head":{"x":-90,"y":68},"left":{"x":58,"y":127},"right":{"x":-1,"y":99},"body":{"x":-10,"y":40}},{"head":{"x":-89,"y":62},"left":{"x":45,"y":132},"right":{"x":-3,"y":70},"body":{"x":-21,"y":33}},{"head":{"x":-80,"y":49},"left":{"x":30,"y":137},"right":{"x":-3,"y":40},"body":{"x":-33,"y":25}},{"head":{"x":-75,"y":40},"left":{"x":13,"y":142},"right":{"x":-4,"y":11},"body":{"x":-43,"y":20}},{"head":{"x":-71,"y":34},"left":{"x":-3,"y":147},"right":{"x":-6,"y":-19},"body":{"x":-51,"y":16}},{"head":{"x":-68,"y":30},"left":{"x":-17,"y":151},"right":{"x":-10,"y":-50},"body":{"x":-59,"y":11}},{"head":{"x":-54,"y":22},"left":{"x":-29,"y":153},"right":{"x":-15,"y":-82},"body":{"x":-66,"y":6}},{"head":{"x":-45,"y":16},"left":{"x":-39,"y":155},"right":{"x":-22,"y":-113},"body":{"x":-71,"y":0}},{"head":{"x":-39,"y":12},"left":{"x":-48,"y":153},"right":{"x":-32,"y":-142},"body":{"x":-74,"y":-5}},{"head":{"x":-35,"y":9},"left":{"x":-57,"y":148},"right":{"x":-44,"y":-169},"body":{"x":-76,"y":-10}},{"head":{"x":-28,"y":6},"left":{"x":-67,"y":140},"right":{"x":-58,"y":-192},"body":{"x":-77,"y":-14}},{"head":{"x":-23,"y":5},"left":{"x":-80,"y":130},"right":{"x":-73,"y":-210},"body":{"x":-77,"y":-18}},{"head":{"x":-20,"y":3},"left":{"x":-94,"y":118},"right":{"x":-87,"y":-221},"body":{"x":-76,"y":-19}},{"head":{"x":-18,"y":3},"left":{"x":-108,"y":104},"right":{"x":-101,"y":-228},"body":{"x":-74,"y":-22}},{"head":{"x":-30,"y":7},"left":{"x":-122,"y":89},"right":{"x":-112,"y":-229},"body":{"x":-70,"y":-25}},{"head":{"x":-38,"y":10},"left":{"x":-134,"y":72},"right":{"x":-121,"y":-227},"body":{"x":-64,"y":-25}},{"head":{"x":-44,"y":12},"left":{"x":-144,"y":53},"right":{"x":-129,"y":-221},"body":{"x":-57,"y":-24}},{"head":{"x":-47,"y":14},"left":{"x":-150,"y":35},"right":{"x":-134,"y":-213},"body":{"x":-50,"y":-23}},{"head":{"x":-59,"y":24},"left":{"x":-154,"y":17},"right":{"x":-138,"y":-202},"body":{"x":-43,"y":-23}},{"head":{"x":-67,"y":31},"left":{"x":-153,"y":1},"right":{"x":-140,"y":-190},"body":{"x":-37,"y":-21}},{"head":{"x":-72,"y":36},"left":{"x":-150,"y":-15},"right":{"x":-140,"y":-176},"body":{"x":-31,"y":-18}},{"head":{"x":-76,"y":39},"left":{"x":-143,"y":-30},"right":{"x":-138,"y":-161},"body":{"x":-25,"y":-14}},{"head":{"x":-83,"y":53},"left":{"x":-133,"y":-44},"right":{"x":-133,"y":-145},"body":{"x":-21,"y":-10}},{"head":{"x":-88,"y":63},"left":{"x":-120,"y":-56},"right":{"x":-125,"y":-127},"body":{"x":-16,"y":-7}},{"head":{"x":-92,"y":70},"left":{"x":-106,"y":-66},"right":{"x":-115,"y":-107},"body":{"x":-14,"y":-3}},{"head":{"x":-94,"y":74},"left":{"x":-91,"y":-75},"right":{"x":-102,"y":-87},"body":{"x":-14,"y":2}},{"head":{"x":-95,"y":91},"left":{"x":-75,"y":-80},"right":{"x":-86,"y":-66},"body":{"x":-15,"y":8}},{"head":{"x":-95,"y":103},"left":{"x":-59,"y":-83},"right":{"x":-68,"y":-46},"body":{"x":-16,"y":12}},{"head":{"x":-96,"y":111},"left":{"x":-42,"y":-82},"right":{"x":-46,"y":-27},"body":{"x":-18,"y":18}},{"head":{"x":-96,"y":116},"left":{"x":-25,"y":-77},"right":{"x":-24,"y":-10},"body":{"x":-20,"y":25}},{"head":{"x":-89,"y":133},"left":{"x":-8,"y":-70},"right":{"x":-3,"y":4},"body":{"x":-20,"y":30}},{"head":{"x":-84,"y":144},"left":{"x":10,"y":-60},"right":{"x":16,"y":16},"body":{"x":-21,"y":35}},{"head":{"x":-81,"y":152},"left":{"x":25,"y":-47},"right":{"x":32,"y":26},"body":{"x":-21,"y":40}},{"head":{"x":-78,"y":157},"left":{"x":36,"y":-32},"right":{"x":45,"y":34},"body":{"x":-20,"y":45}},{"head":{"x":-66,"y":168},"left":{"x":43,"y":-16},"right":{"x":55,"y":42},"body":{"x":-18,"y":50}},{"head":{"x":-58,"y":176},"left":{"x":47,"y":3},"right":{"x":62,"y":48},"body":{"x":-14,"y":55}},{"head":{"x":-52,"y":181},"left":{"x":49,"y":22},"right":{"x":67,"y":54},"body":{"x":-9,"y":60}},{"head":{"x":-49,"y":184},"left":{"x":48,"y":42},"right":{"x":70,"y":60},"body":{"x":-2,"y":65}},{"head":{"x":-34,"y":189},"left":{"x":46,"y":62},"right":{"x":71,"y":65},"body":{"x":4,"y":70}},{"head":{"x":-24,"y":193},"left":{"x":41,"y":83},"right":{"x":70,"y":69},"body":{"x":9,"y":72}},{"head":{"x":-17,"y":195},"left":{"x":35,"y":102},"right":{"x":68,"y":73},"body":{"x":14,"y":75}},{"head":{"x":-13,"y":197},"left":{"x":27,"y":119},"right":{"x":63,"y":75},"body":{"x":20,"y":77}},{"head":{"x":3,"y":195},"left":{"x":20,"y":135},"right":{"x":58,"y":75},"body":{"x":24,"y":80}},{"head":{"x":14,"y":195},"left":{"x":14,"y":150},"right":{"x":52,"y":73},"body":{"x":29,"y":82}},{"head":{"x":22,"y":194},"left":{"x":8,"y":163},"right":{"x":46,"y":69},"body":{"x":36,"y":85}},{"head":{"x":27,"y":194},"left":{"x":3,"y":177},"right":{"x":40,"y":64},"body":{"x":42,"y":88}},{"head":{"x":41,"y":187},"left":{"x":-1,"y":190},"right":{"x":34,"y":58},"body":{"x":46,"y":91}},{"head":{"x":50,"y":182},"left":{"x":-3,"y":205},"right":{"x":26,"y":50},"body":{"x":49,"y":97}},{"head":{"x":63,"y":169},"left":{"x":-3,"y":221},"right":{"x":19,"y":41},"body":{"x":49,"y":103}},{"head":{"x":72,"y":161},"left":{"x":0,"y":237},"right":{"x":12,"y":30},"body":{"x":46,"y":109}},{"head":{"x":78,"y":155},"left":{"x":6,"y":252},"right":{"x":8,"y":18},"body":{"x":44,"y":113}},{"head":{"x":82,"y":151},"left":{"x":14,"y":263},"right":{"x":5,"y":7},"body":{"x":43,"y":113}},{"head":{"x":88,"y":135},"left":{"x":24,"y":270},"right":{"x":4,"y":-1},"body":{"x":43,"y":111}},{"head":{"x":92,"y":125},"left":{"x":35,"y":271},"right":{"x":4,"y":-4},"body":{"x":44,"y":106}},{"head":{"x":94,"y":117},"left":{"x":45,"y":266},"right":{"x":5,"y":-1},"body":{"x":47,"y":99}},{"head":{"x":96,"y":112},"left":{"x":54,"y":257},"right":{"x":6,"y":7},"body":{"x":52,"y":90}},{"head":{"x":95,"y":96},"left":{"x":59,"y":243},"right":{"x":6,"y":22},"body":{"x":58,"y":80}},{"head":{"x":94,"y":85},"left":{"x":63,"y":227},"right":{"x":7,"y":40},"body":{"x":63,"y":72}},{"head":{"x":94,"y":77},"left":{"x":68,"y":207},"right":{"x":10,"y":59},"body":{"x":66,"y":65}},{"head":{"x":93,"y":72},"left":{"x":74,"y":183},"right":{"x":13,"y":79},"body":{"x":68,"y":56}},{"head":{"x":87,"y":59},"left":{"x":82,"y":156},"right":{"x":17,"y":96},"body":{"x":70,"y":47}},{"head":{"x":82,"y":50},"left":{"x":91,"y":125},"right":{"x":21,"y":111},"body":{"x":69,"y":39}},{"head":{"x":79,"y":44},"left":{"x":102,"y":91},"right":{"x":27,"y":122},"body":{"x":67,"y":31}},{"head":{"x":77,"y":40},"left":{"x":114,"y":55},"right":{"x":32,"y":131},"body":{"x":67,"y":22}},{"head":{"x":66,"y":30},"left":{"x":124,"y":17},"right":{"x":40,"y":139},"body":{"x":67,"y":14}},{"head":{"x":59,"y":24},"left":{"x":131,"y":-22},"right":{"x":50,"y":148},"body":{"x":68,"y":6}},{"head":{"x":43,"y":16},"left":{"x":133,"y":-61},"right":{"x":61,"y":155},"body":{"x":68,"y":0}},{"head":{"x":33,"y":11},"left":{"x":129,"y":-101},"right":{"x":72,"y":160},"body":{"x":69,"y":-5}},{"head":{"x":26,"y":8},"left":{"x":120,"y":-138},"right":{"x":81,"y":163},"body":{"x":68,"y":-8}},{"head":{"x":21,"y":5},"left":{"x":110,"y":-171},"right":{"x":88,"y":167},"body":{"x":68,"y":-11}},{"head":{"x":5,"y":5},"left":{"x":100,"y":-198},"right":{"x":93,"y":170},"body":{"x":66,"y":-13}},{"head":{"x":-6,"y":5},"left":{"x":92,"y":-222},"right":{"x":96,"y":172},"body":{"x":63,"y":-14}},{"head":{"x":-14,"y":5},"left":{"x":85,"y":-241},"right":{"x":96,"y":169},"body":{"x":59,"y":-16}},{"head":{"x":-19,"y":5},"left":{"x":79,"y":-255},"right":{"x":94,"y":160},"body":{"x":53,"y":-18}},{"head":{"x":-22,"y":4},"left":{"x":74,"y":-264},"right":{"x":92,"y":145},"body":{"x":45,"y":-23}},{"head":{"x":-24,"y":4},"left":{"x":69,"y":-266},"right":{"x":90,"y":124},"body":{"x":35,"y":-26}},{"head":{"x":-38,"y":11},"left":{"x":63,"y":-262},"right":{"x":89,"y":100},"body":{"x":26,"y":-27}},{"head":{"x":-47,"y":15},"left":{"x":57,"y":-254},"right":{"x":89,"y":74},"body":{"x":19,"y":-25}},{"head":{"x":-53,"y":18},"left":{"x":50,"y":-240},"right":{"x":90,"y":47},"body":{"x":13,"y":-23}},{"head":{"x":-57,"y":20},"left":{"x":42,"y":-223},"right":{"x":90,"y":22},"body":{"x":6,"y":-21}},{"head":{"x":-68,"y":33},"left":{"x":33,"y":-202},"right":{"x":89,"y":-3},"body":{"x":-2,"y":-17}},{"head":{"x":-76,"y":42},"left":{"x":21,"y":-178},"right":{"x":84,"y":-27},"body":{"x":-9,"y":-14}},{"head":{"x":-84,"y":60},"left":{"x":7,"y":-152},"right":{"x":75,"y":-51},"body":{"x":-16,"y":-12}},{"head":{"x":-89,"y":72},"left":{"x":-5,"y":-124},"right":{"x":62,"y":-74},"body":{"x":-21,"y":-9}},{"head":{"x":-93,"y":80},"left":{"x":-17,"y":-93},"right":{"x":46,"y":-95},"body":{"x":-24,"y":-6}},{"head":{"x":-95,"y":85},"left":{"x":-28,"y":-61},"right":{"x":28,"y":-111},"body":{"x":-27,"y":-5}},{"head":{"x":-95,"y":102},"left":{"x":-37,"y":-28},"right":{"x":10,"y":-125},"body":{"x":-30,"y":-2}},{"head":{"x":-94,"y":112},"left":{"x":-44,"y":6},"right":{"x":-8,"y":-136},"body":{"x":-33,"y":3}},{"head":{"x":-94,"y":120},"left":{"x":-51,"y":39},"right":{"x":-26,"y":-146},"body":{"x":-34,"y":9}},{"head":{"x":-94,"y":125},"left":{"x":-57,"y":72},"right":{"x":-44,"y":-153},"body":{"x":-35,"y":18}},{"head":{"x":-87,"y":139},"left":{"x":-64,"y":103},"right":{"x":-60,"y":-159},"body":{"x":-35,"y":28}},{"head":{"x":-82,"y":149},"left":{"x":-69,"y":131},"right":{"x":-74,"y":-162},"body":{"x":-35,"y":37}},{"head":{"x":-79,"y":156},"left":{"x":-73,"y":156},"right":{"x":-85,"y":-163},"body":{"x":-36,"y":43}},{"head":{"x":-77,"y":160},"left":{"x":-76,"y":177},"right":{"x":-95,"y":-161},"body":{"x":-37,"y":50}},{"head":{"x":-65,"y":170},"left":{"x":-78,"y":195},"right":{"x":-105,"y":-156},"body":{"x":-39,"y":57}},{"head":{"x":-58,"y":177},"left":{"x":-79,"y":211},"right":{"x":-114,"y":-148},"body":{"x":-42,"y":62}},{"head":{"x":-52,"y":181},"left":{"x":-78,"y":227},"right":{"x":-122,"y":-138},"body":{"x":-44,"y":69}},{"head":{"x":-49,"y":185},"left":{"x":-74,"y":241},"right":{"x":-130,"y":-124},"body":{"x":-46,"y":76}},{"head":{"x":-36,"y":189},"left":{"x":-68,"y":256},"right":{"x":-137,"y":-107},"body":{"x":-50,"y":83}},{"head":{"x":-27,"y":193},"left":{"x":-59,"y":270},"right":{"x":-143,"y":-89},"body":{"x":-54,"y":88}},{"head":{"x":-9,"y":194},"left":{"x":-49,"y":281},"right":{"x":-148,"y":-70},"body":{"x":-58,"y":92}},{"head":{"x":2,"y":195},"left":{"x":-37,"y":290},"right":{"x":-151,"y":-52},"body":{"x":-63,"y":96}},{"head":{"x":10,"y":195},"left":{"x":-26,"y":297},"right":{"x":-153,"y":-36},"body":{"x":-66,"y":99}},{"head":{"x":15,"y":196},"left":{"x":-15,"y":301},"right":{"x":-153,"y":-22},"body":{"x":-69,"y":101}},{"head":{"x":31,"y":190},"left":{"x":-4,"y":303},"right":{"x":-153,"y":-8},"body":{"x":-71,"y":103}},{"head":{"x":41,"y":186},"left":{"x":5,"y":304},"right":{"x":-152,"y":4},"body":{"x":-74,"y":106}},{"head":{"x":48,"y":184},"left":{"x":14,"y":303},"right":{"x":-150,"y":16},"body":{"x":-76,"y":110}},{"head":{"x":53,"y":182},"left":{"x":20,"y":301},"right":{"x":-148,"y":25},"body":{"x":-77,"y":113}},{"head":{"x":65,"y":170},"left":{"x":25,"y":296},"right":{"x":-145,"y":32},"body":{"x":-77,"y":115}},{"head":{"x":73,"y":162},"left":{"x":28,"y":291},"right":{"x":-141,"y":36},"body":{"x":-74,"y":118}},{"head":{"x":78,"y":156},"left":{"x":29,"y":283},"right":{"x":-134,"y":38},"body":{"x":-70,"y":119}},{"head":{"x":82,"y":153},"left":{"x":27,"y":272},"right":{"x":-125,"y":41},"body":{"x":-65,"y":116}},{"head":{"x":87,"y":141},"left":{"x":23,"y":260},"right":{"x":-114,"y":44},"body":{"x":-57,"y":112}},{"head":{"x":91,"y":133},"left":{"x":17,"y":248},"right":{"x":-104,"y":48},"body":{"x":-51,"y":109}},{"head":{"x":93,"y":116},"left":{"x":10,"y":235},"right":{"x":-92,"y":54},"body":{"x":-44,"y":105}},{"head":{"x":95,"y":105},"left":{"x":3,"y":219},"right":{"x":-79,"y":59},"body":{"x":-38,"y":97}},{"head":{"x":96,"y":97},"left":{"x":-5,"y":202},"right":{"x":-63,"y":65},"body":{"x":-31,"y":88}},{"head":{"x":97,"y":92},"left":{"x":-12,"y":182},"right":{"x":-44,"y":71},"body":{"x":-23,"y":78}},{"head":{"x":92,"y":76},"left":{"x":-18,"y":161},"right":{"x":-25,"y":77},"body":{"x":-14,"y":66}},{"head":{"x":89,"y":65},"left":{"x":-23,"y":138},"right":{"x":-8,"y":83},"body":{"x":-5,"y":55}},{"head":{"x":87,"y":58},"left":{"x":-27,"y":113},"right":{"x":8,"y":89},"body":{"x":4,"y":44}},{"head":{"x":85,"y":53},"left":{"x":-31,"y":88},"right":{"x":23,"y":95},"body":{"x":15,"y":32}},{"head":{"x":84,"y":50},"left":{"x":-34,"y":62},"right":{"x":36,"y":101},"body":{"x":26,"y":21}},{"head":{"x":84,"y":48},"left":{"x":-37,"y":35},"right":{"x":49,"y":106},"body":{"x":37,"y":10}},{"head":{"x":73,"y":37},"left":{"x":-39,"y":7},"right":{"x":61,"y":109},"body":{"x":46,"y":2}},{"head":{"x":66,"y":29},"left":{"x":-40,"y":-22},"right":{"x":72,"y":111},"body":{"x":53,"y":-6}},{"head":{"x":61,"y":24},"left":{"x":-38,"y":-52},"right":{"x":83,"y":112},"body":{"x":59,"y":-13}},{"head":{"x":57,"y":21},"left":{"x":-35,"y":-81},"right":{"x":93,"y":112},"body":{"x":62,"y":-20}},{"head":{"x":41,"y":14},"left":{"x":-28,"y":-108},"right":{"x":101,"y":109},"body":{"x":63,"y":-24}},{"head":{"x":30,"y":10},"left":{"x":-17,"y":-135},"right":{"x":110,"y":105},"body":{"x":64,"y":-25}},{"head":{"x":23,"y":7},"left":{"x":-3,"y":-159},"right":{"x":118,"y":98},"body":{"x":66,"y":-27}},{"head":{"x":18,"y":5},"left":{"x":14,"y":-180},"right":{"x":125,"y":88},"body":{"x":69,"y":-29}},{"head":{"x":12,"y":3},"left":{"x":32,"y":-198},"right":{"x":131,"y":77},"body":{"x":71,"y":-30}},{"head":{"x":8,"y":2},"left":{"x":51,"y":-213},"right":{"x":135,"y":64},"body":{"x":71,"y":-29}},{"head":{"x":5,"y":1},"left":{"x":68,"y":-223},"right":{"x":137,"y":51},"body":{"x":71,"y":-28}},{"head":{"x":4,"y":1},"left":{"x":83,"y":-230},"right":{"x":136,"y":37},"body":{"x":69,"y":-28}},{"head":{"x":3,"y":-2},"left":{"x":96,"y":-233},"right":{"x":131,"y":24},"body":{"x":66,"y":-29}},{"head":{"x":4,"y":-7},"left":{"x":107,"y":-230},"right":{"x":125,"y":11},"body":{"x":60,"y":-28}},{"head":{"x":5,"y":-12},"left":{"x":117,"y":-224},"right":{"x":119,"y":-1},"body":{"x":52,"y":-25}},{"head":{"x":7,"y":-15},"left":{"x":126,"y":-214},"right":{"x":112,"y":-14},"body":{"x":44,"y":-24}},{"head":{"x":8,"y":-18},"left":{"x":134,"y":-201},"right":{"x":106,"y":-26},"body":{"x":35,"y":-22}},{"head":{"x":9,"y":-20},"left":{"x":142,"y":-183},"right":{"x":99,"y":-37},"body":{"x":27,"y":-19}},{"head":{"x":9,"y":-22},"left":{"x":147,"y":-163},"right":{"x":92,"y":-48},"body":{"x":19,"y":-15}},{"head":{"x":9,"y":-23},"left":{"x":148,"y":-142},"right":{"x":84,"y":-59},"body":{"x":11,"y":-14}},{"head":{"x":8,"y":-24},"left":{"x":144,"y":-119},"right":{"x":74,"y":-70},"body":{"x":3,"y":-14}},{"head":{"x":7,"y":-24},"left":{"x":136,"y":-96},"right":{"x":61,"y":-80},"body":{"x":-3,"y":-12}},{"head":{"x":5,"y":-25},"left":{"x":124,"y":-73},"right":{"x":45,"y":-88},"body":{"x":-9,"y":-11}},{"head":{"x":3,"y":-26},"left":{"x":107,"y":-48},"right":{"x":27,"y":-94},"body":{"x":-13,"y":-11}},{"head":{"x":0,"y":-27},"left":{"x":87,"y":-23},"right":{"x":7,"y":-97},"body":{"x":-16,"y":-12}},{"head":{"x":-4,"y":-28},"left":{"x":65,"y":2},"right":{"x":-14,"y":-96},"body":{"x":-17,"y":-13}},{"head":{"x":-7,"y":-29},"left":{"x":43,"y":24},"right":{"x":-36,"y":-93},"body":{"x":-16,"y":-14}},{"head":{"x":-11,"y":-30},"left":{"x":24,"y":41},"right":{"x":-58,"y":-87},"body":{"x":-16,"y":-16}},{"head":{"x":-15,"y":-31},"left":{"x":10,"y":54},"right":{"x":-76,"y":-81},"body":{"x":-18,"y":-19}},{"head":{"x":-19,"y":-32},"left":{"x":-2,"y":61},"right":{"x":-89,"y":-73},"body":{"x":-18,"y":-20}},{"head":{"x":-22,"y":-33},"left":{"x":-16,"y":68},"right":{"x":-96,"y":-67},"body":{"x":-18,"y":-18}},{"head":{"x":-25,"y":-33},"left":{"x":-34,"y":76},"right":{"x":-98,"y":-61},"body":{"x":-20,"y":-15}},{"head":{"x":-28,"y":-32},"left":{"x":-50,"y":86},"right":{"x":-96,"y":-57},"body":{"x":-23,"y":-13}},{"head":{"x":-31,"y":-30},"left":{"x":-72,"y":96},"right":{"x":-93,"y":-55},"body":{"x":-26,"y":-11}},{"head":{"x":-34,"y":-28},"left":{"x":-99,"y":107},"right":{"x":-90,"y":-54},"body":{"x":-29,"y":-8}},{"head":{"x":-35,"y":-27},"left":{"x":-125,"y":119},"right":{"x":-86,"y":-54},"body":{"x":-33,"y":-6}},{"head":{"x":-36,"y":-27},"left":{"x":-146,"y":128},"right":{"x":-83,"y":-55},"body":{"x":-37,"y":-4}},{"head":{"x":-36,"y":-28},"left":{"x":-162,"y":132},"right":{"x":-77,"y":-57},"body":{"x":-39,"y":-3}},{"head":{"x":-37,"y":-28},"left":{"x":-174,"y":129},"right":{"x":-70,"y":-60},"body":{"x":-40,"y":-2}},{"head":{"x":-37,"y":-29},"left":{"x":-179,"y":122},"right":{"x":-62,"y":-64},"body":{"x":-41,"y":-1}},{"head":{"x":-38,"y":-27},"left":{"x":-178,"y":112},"right":{"x":-52,"y":-67},"body":{"x":-42,"y":-1}},{"head":{"x":-40,"y":-25},"left":{"x":-172,"y":101},"right":{"x":-42,"y":-69},"body":{"x":-43,"y":0}},{"head":{"x":-43,"y":-21},"left":{"x":-162,"y":87},"right":{"x":-30,"y":-68},"body":{"x":-45,"y":2}},{"head":{"x":-47,"y":-16},"left":{"x":-151,"y":72},"right":{"x":-17,"y":-62},"body":{"x":-48,"y":5}},{"head":{"x":-52,"y":-11},"left":{"x":-141,"y":57},"right":{"x":-4,"y":-52},"body":{"x":-50,"y":8}},{"head":{"x":-57,"y":-5},"left":{"x":-131,"y":44},"right":{"x":7,"y":-40},"body":{"x":-53,"y":11}},{"head":{"x":-63,"y":0},"left":{"x":-122,"y":33},"right":{"x":15,"y":-30},"body":{"x":-55,"y":11}},{"head":{"x":-68,"y":4},"left":{"x":-112,"y":25},"right":{"x":20,"y":-22},"body":{"x":-57,"y":9}},{"head":{"x":-72,"y":8},"left":{"x":-100,"y":18},"right":{"x":22,"y":-19},"body":{"x":-56,"y":9}},{"head":{"x":-75,"y":10},"left":{"x":-88,"y":13},"right":{"x":21,"y":-18},"body":{"x":-54,"y":7}},{"head":{"x":-76,"y":13},"left":{"x":-73,"y":10},"right":{"x":17,"y":-18},"body":{"x":-51,"y":5}},{"head":{"x":-76,"y":16},"left":{"x":-57,"y":6},"right":{"x":12,"y":-18},"body":{"x":-46,"y":4}},{"head":{"x":-75,"y":20},"left":{"x":-39,"y":3},"right":{"x":4,"y":-17},"body":{"x":-40,"y":4}},{"head":{"x":-75,"y":24},"left":{"x":-21,"y":-1},"right":{"x":-5,"y":-16},"body":{"x":-35,"y":4}},{"head":{"x":-75,"y":27},"left":{"x":-3,"y":-6},"right":{"x":-16,"y":-15},"body":{"x":-29,"y":5}},{"head":{"x":-77,"y":28},"left":{"x":12,"y":-9},"right":{"x":-26,"y":-14},"body":{"x":-25,"y":5}},{"head":{"x":-78,"y":26},"left":{"x":22,"y":-11},"right":{"x":-35,"y":-13},"body":{"x":-21,"y":5}},{"head":{"x":-81,"y":25},"left":{"x":28,"y":-11},"right":{"x":-41,"y":-13},"body":{"x":-18,"y":6}},{"head":{"x":-83,"y":24},"left":{"x":33,"y":-10},"right":{"x":-44,"y":-14},"body":{"x":-16,"y":6}},{"head":{"x":-85,"y":23},"left":{"x":36,"y":-8},"right":{"x":-46,"y":-15},"body":{"x":-14,"y":7}},{"head":{"x":-85,"y":22},"left":{"x":37,"y":-4},"right":{"x":-47,"y":-17},"body":{"x":-12,"y":8}},{"head":{"x":-82,"y":22},"left":{"x":35,"y":3},"right":{"x":-47,"y":-20},"body":{"x":-10,"y":10}},{"head":{"x":-78,"y":21},"left":{"x":30,"y":11},"right":{"x":-46,"y":-24},"body":{"x":-9,"y":11}},{"head":{"x":-71,"y":20},"left":{"x":21,"y":20},"right":{"x":-44,"y":-31},"body":{"x":-8,"y":12}},{"head":{"x":-62,"y":18},"left":{"x":10,"y":29},"right":{"x":-38,"y":-38},"body":{"x":-7,"y":11}},{"head":{"x":-53,"y":16},"left":{"x":-3,"y":37},"right":{"x":-30,"y":-46},"body":{"x":-6,"y":9}},{"head":{"x":-42,"y":13},"left":{"x":-16,"y":43},"right":{"x":-21,"y":-53},"body":{"x":-6,"y":7}},{"head":{"x":-32,"y":10},"left":{"x":-28,"y":47},"right":{"x":-12,"y":-59},"body":{"x":-7,"y":5}},{"head":{"x":-20,"y":7},"left":{"x":-39,"y":50},"right":{"x":-4,"y":-62},"body":{"x":-8,"y":3}},{"head":{"x":-10,"y":4},"left":{"x":-48,"y":53},"right":{"x":5,"y":-62},"body":{"x":-10,"y":2}},{"head":{"x":1,"y":2},"left":{"x":-55,"y":57},"right":{"x":13,"y":-59},"body":{"x":-12,"y":1}},{"head":{"x":10,"y":0},"left":{"x":-61,"y":62},"right":{"x":21,"y":-54},"body":{"x":-14,"y":1}},{"head":{"x":18,"y":-1},"left":{"x":-66,"y":66},"right":{"x":27,"y":-49},"body":{"x":-15,"y":0}},{"head":{"x":26,"y":-3},"left":{"x":-69,"y":69},"right":{"x":33,"y":-43},"body":{"x":-15,"y":-1}},{"head":{"x":32,"y":-5},"left":{"x":-71,"y":69},"right":{"x":38,"y":-37},"body":{"x":-15,"y":-2}},{"head":{"x":37,"y":-8},"left":{"x":-73,"y":67},"right":{"x":41,"y":-32},"body":{"x":-13,"y":-3}},{"head":{"x":42,"y":-11},"left":{"x":-74,"y":62},"right":{"x":43,"y":-28},"body":{"x":-11,"y":-4}},{"head":{"x":45,"y":-13},"left":{"x":-74,"y":56},"right":{"x":43,"y":-23},"body":{"x":-8,"y":-5}},{"head":{"x":47,"y":-16},"left":{"x":-74,"y":47},"right":{"x":41,"y":-17},"body":{"x":-4,"y":-6}},{"head":{"x":49,"y":-18},"left":{"x":-73,"y":37},"right":{"x":38,"y":-10},"body":{"x":1,"y":-6}},{"head":{"x":49,"y":-20},"left":{"x":-70,"y":24},"right":{"x":33,"y":-3},"body":{"x":6,"y":-6}},{"head":{"x":49,"y":-22},"left":{"x":-66,"y":10},"right":{"x":27,"y":6},"body":{"x":11,"y":-6}},{"head":{"x":48,"y":-23},"left":{"x":-59,"y":-4},"right":{"x":21,"y":15},"body":{"x":15,"y":-5}},{"head":{"x":47,"y":-25},"left":{"x":-50,"y":-19},"right":{"x":16,"y":25},"body":{"x":20,"y":-5}},{"head":{"x":46,"y":-26},"left":{"x":-39,"y":-33},"right":{"x":11,"y":36},"body":{"x":24,"y":-5}},{"head":{"x":44,"y":-27},"left":{"x":-25,"y":-45},"right":{"x":9,"y":46},"body":{"x":27,"y":-6}},{"head":{"x":43,"y":-27},"left":{"x":-11,"y":-57},"right":{"x":8,"y":55},"body":{"x":30,"y":-7}},{"head":{"x":41,"y":-28},"left":{"x":5,"y":-67},"right":{"x":9,"y":62},"body":{"x":32,"y":-9}},{"head":{"x":41,"y":-28},"left":{"x":22,"y":-76},"right":{"x":10,"y":68},"body":{"x":34,"y":-10}},{"head":{"x":40,"y":-28},"left":{"x":38,"y":-85},"right":{"x":11,"y":72},"body":{"x":35,"y":-12}},{"head":{"x":40,"y":-27},"left":{"x":53,"y":-93},"right":{"x":13,"y":74},"body":{"x":36,"y":-13}},{"head":{"x":40,"y":-25},"left":{"x":66,"y":-100},"right":{"x":17,"y":75},"body":{"x":37,"y":-14}},{"head":{"x":40,"y":-23},"left":{"x":77,"y":-106},"right":{"x":22,"y":76},"body":{"x":37,"y":-15}},{"head":{"x":41,"y":-20},"left":{"x":86,"y":-111},"right":{"x":28,"y":76},"body":{"x":37,"y":-15}},{"head":{"x":41,"y":-18},"left":{"x":94,"y":-115},"right":{"x":33,"y":75},"body":{"x":37,"y":-15}},{"head":{"x":41,"y":-17},"left":{"x":101,"y":-118},"right":{"x":38,"y":72},"body":{"x":36,"y":-15}},{"head":{"x":41,"y":-16},"left":{"x":107,"y":-120},"right":{"x":42,"y":69},"body":{"x":35,"y":-14}},{"head":{"x":40,"y":-16},"left":{"x":110,"y":-121},"right":{"x":47,"y":63},"body":{"x":34,"y":-14}},{"head":{"x":39,"y":-16},"left":{"x":110,"y":-121},"right":{"x":51,"y":57},"body":{"x":33,"y":-14}},{"head":{"x":38,"y":-17},"left":{"x":107,"y":-120},"right":{"x":55,"y":49},"body":{"x":32,"y":-14}},{"head":{"x":37,"y":-17},"left":{"x":101,"y":-119},"right":{"x":59,"y":40},"body":{"x":30,"y":-13}},{"head":{"x":36,"y":-17},"left":{"x":93,"y":-118},"right":{"x":61,"y":31},"body":{"x":29,"y":-13}},{"head":{"x":35,"y":-17},"left":{"x":84,"y":-116},"right":{"x":63,"y":20},"body":{"x":29,"y":-11}},{"head":{"x":34,"y":-17},"left":{"x":73,"y":-113},"right":{"x":64,"y":10},"body":{"x":28,"y":-10}},{"head":{"x":34,"y":-16},"left":{"x":61,"y":-109},"right":{"x":65,"y":1},"body":{"x":28,"y":-10}},{"head":{"x":33,"y":-14},"left":{"x":47,"y":-103},"right":{"x":65,"y":-8},"body":{"x":28,"y":-9}},{"head":{"x":33,"y":-13},"left":{"x":33,"y":-95},"right":{"x":63,"y":-16},"body":{"x":28,"y":-9}},{"head":{"x":32,"y":-11},"left":{"x":19,"y":-85},"right":{"x":61,"y":-23},"body":{"x":27,"y":-9}},{"head":{"x":32,"y":-10},"left":{"x":5,"y":-74},"right":{"x":57,"y":-28},"body":{"x":26,"y":-8}},{"head":{"x":31,"y":-8},"left":{"x":-8,"y":-62},"right":{"x":52,"y":-33},"body":{"x":25,"y":-8}},{"head":{"x":30,"y":-7},"left":{"x":-20,"y":-49},"right":{"x":47,"y":-36},"body":{"x":24,"y":-9}},{"head":{"x":29,"y":-7},"left":{"x":-31,"y":-36},"right":{"x":42,"y":-38},"body":{"x":22,"y":-9}},{"head":{"x":28,"y":-7},"left":{"x":-41,"y":-23},"right":{"x":37,"y":-39},"body":{"x":19,"y":-10}},{"head":{"x":27,"y":-7},"left":{"x":-49,"y":-10},"right":{"x":32,"y":-39},"body":{"x":17,"y":-10}},{"head":{"x":25,"y":-7},"left":{"x":-55,"y":3},"right":{"x":27,"y":-39},"body":{"x":14,"y":-10}},{"head":{"x":24,"y":-7},"left":{"x":-59,"y":14},"right":{"x":22,"y":-38},"body":{"x":11,"y":-9}},{"head":{"x":23,"y":-7},"left":{"x":-61,"y":24},"right":{"x":18,"y":-36},"body":{"x":8,"y":-8}},{"head":{"x":22,"y":-7},"left":{"x":-61,"y":32},"right":{"x":12,"y":-33},"body":{"x":5,"y":-7}},{"head":{"x":21,"y":-7},"left":{"x":-59,"y":38},"right":{"x":7,"y":-30},"body":{"x":2,"y":-6}},{"head":{"x":20,"y":-7},"left":{"x":-56,"y":43},"right":{"x":2,"y":-25},"body":{"x":0,"y":-6}},{"head":{"x":18,"y":-7},"left":{"x":-53,"y":47},"right":{"x":-4,"y":-21},"body":{"x":-3,"y":-4}},{"head":{"x":17,"y":-8},"left":{"x":-48,"y":49},"right":{"x":-10,"y":-15},"body":{"x":-6,"y":-3}},{"head":{"x":14,"y":-8},"left":{"x":-43,"y":51},"right":{"x":-16,"y":-10},"body":{"x":-9,"y":-2}},{"head":{"x":12,"y":-8},"left":{"x":-38,"y":51},"right":{"x":-22,"y":-3},"body":{"x":-11,"y":-1}},{"head":{"x":9,"y":-8},"left":{"x":-32,"y":51},"right":{"x":-26,"y":3},"body":{"x":-13,"y":1}},{"head":{"x":5,"y":-8},"left":{"x":-25,"y":50},"right":{"x":-28,"y":9},"body":{"x":-15,"y":2}},{"head":{"x":1,"y":-8},"left":{"x":-19,"y":47},"right":{"x":-29,"y":14},"body":{"x":-16,"y":4}},{"head":{"x":-3,"y":-7},"left":{"x":-12,"y":44},"right":{"x":-30,"y":18},"body":{"x":-17,"y":5}},{"head":{"x":-7,"y":-7},"left":{"x":-6,"y":40},"right":{"x":-30,"y":22},"body":{"x":-18,"y":6}},{"head":{"x":-12,"y":-7},"left":{"x":0,"y":35},"right":{"x":-30,"y":25},"body":{"x":-19,"y":7}},{"head":{"x":-17,"y":-6},"left":{"x":5,"y":30},"right":{"x":-29,"y":27},"body":{"x":-18,"y":6}},{"head":{"x":-22,"y":-5},"left":{"x":7,"y":24},"right":{"x":-28,"y":29},"body":{"x":-18,"y":6}},{"head":{"x":-27,"y":-4},"left":{"x":7,"y":20},"right":{"x":-25,"y":30},"body":{"x":-17,"y":5}},{"head":{"x":-32,"y":-2},"left":{"x":5,"y":15},"right":{"x":-22,"y":30},"body":{"x":-16,"y":5}},{"head":{"x":-37,"y":0},"left":{"x":2,"y":12},"right":{"x":-19,"y":30},"body":{"x":-15,"y":5}},{"head":{"x":-41,"y":2},"left":{"x":-1,"y":9},"right":{"x":-15,"y":30},"body":{"x":-14,"y":4}},{"head":{"x":-45,"y":5},"left":{"x":-5,"y":6},"right":{"x":-12,"y":28},"body":{"x":-13,"y":4}},{"head":{"x":-48,"y":7},"left":{"x":-9,"y":5},"right":{"x":-9,"y":26},"body":{"x":-12,"y":4}},{"head":{"x":-50,"y":10},"left":{"x":-13,"y":4},"right":{"x":-7,"y":22},"body":{"x":-12,"y":3}},{"head":{"x":-52,"y":12},"left":{"x":-18,"y":3},"right":{"x":-5,"y":16},"body":{"x":-13,"y":3}},{"head":{"x":-54,"y":12},"left":{"x":-22,"y":3},"right":{"x":-2,"y":9},"body":{"x":-13,"y":3}},{"head":{"x":-54,"y":12},"left":{"x":-26,"y":3},"right":{"x":0,"y":2},"body":{"x":-14,"y":3}},{"head":{"x":-54,"y":13},"left":{"x":-29,"y":4},"right":{"x":2,"y":-6},"body":{"x":-15,"y":3}},{"head":{"x":-53,"y":12},"left":{"x":-32,"y":5},"right":{"x":4,"y":-15},"body":{"x":-15,"y":3}},{"head":{"x":-51,"y":12},"left":{"x":-35,"y":7},"right":{"x":5,"y":-23},"body":{"x":-16,"y":4}},{"head":{"x":-48,"y":12},"left":{"x":-37,"y":9},"right":{"x":6,"y":-31},"body":{"x":-17,"y":4}},{"head":{"x":-46,"y":11},"left":{"x":-38,"y":11},"right":{"x":6,"y":-38},"body":{"x":-18,"y":5}},{"head":{"x":-43,"y":10},"left":{"x":-38,"y":14},"right":{"x":5,"y":-45},"body":{"x":-19,"y":5}},{"head":{"x":-40,"y":9},"left":{"x":-37,"y":17},"right":{"x":3,"y":-51},"body":{"x":-20,"y":5}},{"head":{"x":-37,"y":8},"left":{"x":-37,"y":21},"right":{"x":1,"y":-56},"body":{"x":-21,"y":5}},{"head":{"x":-34,"y":7},"left":{"x":-35,"y":25},"right":{"x":-2,"y":-59},"body":{"x":-23,"y":4}},{"head":{"x":-31,"y":6},"left":{"x":-34,"y":29},"right":{"x":-6,"y":-62},"body":{"x":-24,"y":4}},{"head":{"x":-29,"y":5},"left":{"x":-32,"y":34},"right":{"x":-10,"y":-64},"body":{"x":-24,"y":3}},{"head":{"x":-26,"y":4},"left":{"x":-30,"y":38},"right":{"x":-14,"y":-65},"body":{"x":-25,"y":2}},{"head":{"x":-24,"y":3},"left":{"x":-28,"y":42},"right":{"x":-18,"y":-64},"body":{"x":-24,"y":1}},{"head":{"x":-22,"y":2},"left":{"x":-27,"y":45},"right":{"x":-23,"y":-63},"body":{"x":-24,"y":0}},{"head":{"x":-19,"y":1},"left":{"x":-25,"y":47},"right":{"x":-27,"y":-61},"body":{"x":-23,"y":-1}},{"head":{"x":-17,"y":-1},"left":{"x":-24,"y":48},"right":{"x":-31,"y":-58},"body":{"x":-21,"y":-3}},{"head":{"x":-15,"y":-2},"left":{"x":-22,"y":49},"right":{"x":-36,"y":-54},"body":{"x":-19,"y":-4}},{"head":{"x":-13,"y":-3},"left":{"x":-21,"y":48},"right":{"x":-40,"y":-49},"body":{"x":-17,"y":-5}},{"head":{"x":-12,"y":-4},"left":{"x":-20,"y":47},"right":{"x":-43,"y":-43},"body":{"x":-16,"y":-5}},{"head":{"x":-10,"y":-6},"left":{"x":-18,"y":44},"right":{"x":-45,"y":-37},"body":{"x":-14,"y":-5}},{"head":{"x":-9,"y":-7},"left":{"x":-17,"y":41},"right":{"x":-44,"y":-32},"body":{"x":-13,"y":-6}},{"head":{"x":-8,"y":-9},"left":{"x":-15,"y":36},"right":{"x":-40,"y":-26},"body":{"x":-11,"y":-6}},{"head":{"x":-7,"y":-11},"left":{"x":-13,"y":31},"right":{"x":-35,"y":-22},"body":{"x":-10,"y":-5}},{"head":{"x":-6,"y":-12},"left":{"x":-10,"y":26},"right":{"x":-28,"y":-17},"body":{"x":-9,"y":-5}},{"head":{"x":-5,"y":-13},"left":{"x":-8,"y":20},"right":{"x":-21,"y":-13},"body":{"x":-7,"y":-5}},{"head":{"x":-4,"y":-15},"left":{"x":-5,"y":14},"right":{"x":-13,"y":-9},"body":{"x":-6,"y":-5}},{"head":{"x":-3,"y":-16},"left":{"x":-3,"y":7},"right":{"x":-5,"y":-5},"body":{"x":-5,"y":-5}},{"head":{"x":-2,"y":-17},"left":{"x":-1,"y":1},"right":{"x":2,"y":-2},"body":{"x":-3,"y":-5}},{"head":{"x":-1,"y":-18},"left":{"x":1,"y":-5},"right":{"x":10,"y":2},"body":{"x":-1,"y":-5}},{"head":{"x":1,"y":-18},"left":{"x":1,"y":-11},"right":{"x":17,"y":6},"body":{"x":0,"y":-5}},{"head":{"x":2,"y":-19},"left":{"x":2,"y":-17},"right":{"x":25,"y":9},"body":{"x":2,"y":-5}},{"head":{"x":3,"y":-19},"left":{"x":3,"y":-23},"right":{"x":31,"y":12},"body":{"x":4,"y":-5}},{"head":{"x":4,"y":-19},"left":{"x":4,"y":-28},"right":{"x":37,"y":15},"body":{"x":5,"y":-5}},{"head":{"x":4,"y":-18},"left":{"x":5,"y":-33},"right":{"x":42,"y":18},"body":{"x":6,"y":-5}},{"head":{"x":5,"y":-17},"left":{"x":7,"y":-37},"right":{"x":46,"y":21},"body":{"x":7,"y":-5}},{"head":{"x":5,"y":-16},"left":{"x":8,"y":-40},"right":{"x":49,"y":22},"body":{"x":8,"y":-6}},{"head":{"x":6,"y":-15},"left":{"x":10,"y":-42},"right":{"x":51,"y":23},"body":{"x":9,"y":-6}},{"head":{"x":6,"y":-14},"left":{"x":11,"y":-44},"right":{"x":51,"y":23},"body":{"x":10,"y":-7}},{"head":{"x":7,"y":-13},"left":{"x":12,"y":-44},"right":{"x":51,"y":22},"body":{"x":11,"y":-7}},{"head":{"x":9,"y":-12},"left":{"x":13,"y":-44},"right":{"x":50,"y":21},"body":{"x":13,"y":-8}},{"head":{"x":10,"y":-11},"left":{"x":13,"y":-43},"right":{"x":48,"y":20},"body":{"x":14,"y":-8}},{"head":{"x":12,"y":-10},"left":{"x":14,"y":-42},"right":{"x":45,"y":18},"body":{"x":15,"y":-8}},{"head":{"x":13,"y":-9},"left":{"x":15,"y":-40},"right":{"x":41,"y":16},"body":{"x":16,"y":-9}},{"head":{"x":15,"y":-7},"left":{"x":15,"y":-38},"right":{"x":38,"y":14},"body":{"x":16,"y":-9}},{"head":{"x":16,"y":-7},"left":{"x":16,"y":-36},"right":{"x":34,"y":11},"body":{"x":17,"y":-9}},{"head":{"x":17,"y":-6},"left":{"x":17,"y":-33},"right":{"x":29,"y":9},"body":{"x":17,"y":-8}},{"head":{"x":19,"y":-6},"left":{"x":18,"y":-31},"right":{"x":25,"y":7},"body":{"x":17,"y":-8}},{"head":{"x":20,"y":-6},"left":{"x":19,"y":-28},"right":{"x":21,"y":4},"body":{"x":16,"y":-7}},{"head":{"x":21,"y":-5},"left":{"x":20,"y":-25},"right":{"x":17,"y":2},"body":{"x":16,"y":-7}},{"head":{"x":22,"y":-5},"left":{"x":21,"y":-23},"right":{"x":13,"y":-1},"body":{"x":15,"y":-6}}],"windup":244},"checksum":952808065}