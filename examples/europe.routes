stretch crossing = dub -> lon -> ams via sea-2

route plain  = dub ~> fra
route south  = dub -> lon -> par ~> waw avoid east
route cable  = crossing ~> waw
route scenic = crossing -> fra -> ber -> prg -> waw
