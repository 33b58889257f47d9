# One strip of grass, to show how a wind that has dropped still carries a fire over a break.

cell-metres 30
workdays 1
fuel g 3 0.03
fuel-map
ggggg
end
shelter gallery 5,1
patch track 1 2,1

fire 1,1 20W 0     # half an hour of west wind, and then a calm
fire 1,1 20W 40E   # the same, and then a strong east wind
fire 1,1 0         # no wind at all
