plant   root   shoots  energy  recent light  all light
tree 1  j12:0  35/36   96/96   112           52112
