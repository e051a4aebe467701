# tending

A Stet package that works out how many machines one robot or operator can tend.
