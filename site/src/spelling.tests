import ./helpers { fern_of }

expect words.spell(opening(fern_of("FERN EEL REED", unfurlings: 0), 99)) == "FERN"
expect words.spell(opening(fern_of("FERN EEL REED", unfurlings: 1), 99)) == "FEELREEDN"
expect words.spell(opening(fern_of("FERN EEL REED", unfurlings: 2), 99)) == "FEELEELLREEDEELEELDN"
expect words.spell(opening(fern_of("FERN EEL REED", unfurlings: 12), 12)) == "FEELEELLEELE"
