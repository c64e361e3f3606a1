# A small backbone. Costs are roughly in milliseconds.
router dub limit 3
router lon, par, ams, fra, ber, prg, waw limit 5

link dub-lon = dub lon cost 6
link lon-par = lon par cost 5
link sea-1   = lon ams cost 5
link sea-2   = lon ams cost 5
link par-fra = par fra cost 6
link ams-fra = ams fra cost 6
link ams-ber = ams ber cost 8
link fra-ber = fra ber cost 6 back 7
link fra-prg = fra prg cost 5
link ber-prg = ber prg cost 4
link ber-waw = ber waw cost 7
link prg-waw = prg waw cost 8

group sea  = sea-1, sea-2
group east = ber, fra-ber
