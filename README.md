# simfit
Finds which parameter values could have produced your data, for a model that you can simulate but whose likelihood you can't write down.
