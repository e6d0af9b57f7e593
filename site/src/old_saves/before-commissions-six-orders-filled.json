{"seed":2,"stalls_seen":4,"jars_filled":12,"day":21,"purse":317,"tools":["horsehair","galley"],"accounts":[{"stone":{"outside":{"source":"pedlar","grains":299,"richness":45,"depth":66,"shape":745608},"heart":{"richness":42,"depth":68,"hardness":6}},"pigment":87,"waste":212},{"stone":{"outside":{"source":"pedlar","grains":346,"richness":34,"depth":66,"shape":152161},"heart":{"richness":37,"depth":63,"hardness":5}},"pigment":80,"waste":266},{"stone":{"outside":{"source":"pedlar","grains":367,"richness":32,"depth":67,"shape":351416},"heart":{"richness":34,"depth":65,"hardness":6}},"pigment":92,"waste":275},{"stone":{"outside":{"source":"venice","grains":344,"richness":54,"depth":82,"shape":228865},"heart":{"richness":45,"depth":86,"hardness":5}},"pigment":97,"waste":247}],"jars":[{"number":6,"washing":"third","pigment":{"grains":2,"depth":50,"purity":44}},{"number":9,"washing":"third","pigment":{"grains":13,"depth":36,"purity":43}},{"number":10,"washing":"first","pigment":{"grains":8,"depth":83,"purity":72}},{"number":11,"washing":"second","pigment":{"grains":32,"depth":76,"purity":60}},{"number":12,"washing":"third","pigment":{"grains":26,"depth":68,"purity":47}}],"sales":[{"order":"shepherd_sky","jar":{"grains":50,"total_depth":2975,"total_purity":2850},"paid":42},{"order":"shepherd_robe","jar":{"grains":25,"total_depth":1354,"total_purity":1201},"paid":40},{"order":"noah_robe","jar":{"grains":30,"total_depth":1744,"total_purity":1794},"paid":100},{"order":"noah_sky","jar":{"grains":60,"total_depth":2698,"total_purity":3512},"paid":84},{"order":"jonah_sky","jar":{"grains":70,"total_depth":3360,"total_purity":3852},"paid":120},{"order":"jonah_robe","jar":{"grains":40,"total_depth":3029,"total_purity":2641},"paid":168}],"grains_bought":1356,"grains_to_apothecary":0,"fine_taken":0}
