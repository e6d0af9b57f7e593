{"seed":1,"stalls_seen":0,"jars_filled":10,"day":80,"purse":3000,"tools":[],"accounts":[{"stone":{"outside":{"source":"pedlar","grains":1130,"richness":50,"depth":63,"shape":932572},"heart":{"richness":59,"depth":67,"hardness":5}},"pigment":1130,"waste":0}],"jars":[{"number":1,"washing":"first","pigment":{"grains":10,"depth":91,"purity":93}},{"number":2,"washing":"first","pigment":{"grains":80,"depth":70,"purity":60}},{"number":3,"washing":"first","pigment":{"grains":5,"depth":20,"purity":10}}],"sales":[{"order":"shepherd_sky","jar":{"grains":50,"total_depth":2250,"total_purity":1750},"paid":40},{"order":"shepherd_robe","jar":{"grains":25,"total_depth":1250,"total_purity":1200},"paid":40},{"order":"noah_sky","jar":{"grains":60,"total_depth":2100,"total_purity":2700},"paid":80},{"order":"noah_robe","jar":{"grains":30,"total_depth":1740,"total_purity":1740},"paid":100},{"order":"jonah_sky","jar":{"grains":70,"total_depth":2940,"total_purity":3850},"paid":120},{"order":"jonah_robe","jar":{"grains":40,"total_depth":2720,"total_purity":2640},"paid":160},{"order":"flight_sky","jar":{"grains":90,"total_depth":4500,"total_purity":5760},"paid":220},{"order":"flight_robe","jar":{"grains":45,"total_depth":3330,"total_purity":3420},"paid":260},{"order":"kings_sky","jar":{"grains":100,"total_depth":7200,"total_purity":6800},"paid":320},{"order":"annunciation_sky","jar":{"grains":80,"total_depth":3680,"total_purity":6400},"paid":340},{"order":"kings_robe","jar":{"grains":55,"total_depth":4510,"total_purity":4620},"paid":400},{"order":"vault_sky","jar":{"grains":240,"total_depth":19200,"total_purity":15600},"paid":560},{"order":"annunciation_robe","jar":{"grains":60,"total_depth":5160,"total_purity":5280},"paid":520},{"order":"madonna_robe","jar":{"grains":90,"total_depth":8190,"total_purity":8370},"paid":1000}],"grains_bought":1130,"grains_to_apothecary":0,"fine_taken":0,"deals":[],"forfeits_taken":0}
