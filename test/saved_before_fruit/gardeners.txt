gardener  plants  shoots  recent light  all light
ann       1       35      112           52112
