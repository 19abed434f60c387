# draincheck

Checks the survey data of a city's drains, canals and pumps.
