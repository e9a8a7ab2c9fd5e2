// How much a researcher may order. Codes never come back, so one person mustn't use them all up.
