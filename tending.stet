// Works out how many machines one robot or operator, the tender, can serve.

pub module
