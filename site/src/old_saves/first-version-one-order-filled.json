{"seed":1,"stalls_seen":2,"jars_filled":6,"day":11,"purse":48,"tools":["horsehair"],"batch":{"powder":{"stone":{"outside":{"source":"offcut","grains":208,"richness":37,"depth":48,"shape":198491},"heart":{"richness":37,"depth":45,"hardness":4}},"turns":1,"sieve":"horsehair"},"is_kneaded":true,"washings":1,"left":171,"pigment":4,"waste":33},"accounts":[{"stone":{"outside":{"source":"pedlar","grains":323,"richness":50,"depth":63,"shape":932572},"heart":{"richness":59,"depth":67,"hardness":5}},"pigment":143,"waste":180}],"jars":[{"number":1,"washing":"first","pigment":{"grains":18,"depth":67,"purity":72}},{"number":2,"washing":"second","pigment":{"grains":36,"depth":61,"purity":60}},{"number":6,"washing":"first","pigment":{"grains":4,"depth":45,"purity":68}}],"sales":[{"order":"shepherd_robe","jar":{"grains":25,"total_depth":1675,"total_purity":1800},"paid":44}],"grains_bought":531,"grains_to_apothecary":64}
