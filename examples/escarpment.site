# Made-up country: grass plains below an escarpment, with three shelters. No place here is real, and
# the rates are only for show.

cell-metres 50
workdays 9

#    letter  metres a minute in still air  once cleared
fuel g       1.5                           0.03          # grass
fuel t       2.5                           0.05          # tall grass
fuel s       1                             0.02          # spinifex
fuel w       0.4                           0.02          # woodland along the creek
fuel ^       0                             0             # bare rock

shelter overhang 18,9
shelter lookout  43,11
shelter creek    8,24

protect 19,14:21,16   # a spring
protect 33,18:35,20   # old trees

#     name           days  areas
patch overhang-front 2     19,9:19,10 19,8
patch overhang-wide  4     22,8:22,11 17,12:22,12 20,8:21,8
patch lookout-east   1     44,11:44,12 43,12
patch lookout-south  2     42,12:44,12 44,11 45,10:45,11
patch creek-front    3     9,23:9,25
patch creek-wide     4     10,22:11,22 11,23:11,26 9,26:10,26
patch the-gap        2     18,14:19,16
patch plains-track   5     30,1:30,32
patch east-track     3     48,4:48,18

#    wind  weight
wind 20SE  5
wind 30E   3
wind 10NW  1

fuel-map
sssssssssss^^^ssssgggggggggggggggggggggggggggggggggggtttttttttgg
ssssssssssss^^^^ssssggggggggggggggggggggggggggggggggtttttttttggg
ssssssssssssss^^^^ssssggggggggggggggggggggggggggggggttttttttgggg
sssssssssssssss^^^^ssssgggggggggggggggggggggggggggggtttttttggggg
ssssssssssssssss^^^^ssssggggggggggggggggggggggggggggggttgggggggg
ssssssssssssssss^^^^ssssgggggggtttttgggggggggggggggggggggggggggg
ssssssssssssssss^^^^ssssgggggttttttttggg^^^ggggggggggggggggggggg
sssssssssssssss^^^^ssssgggggtttttttttgg^^^^^gggggggggggggggggggg
ssssssssssssss^^^^ssssggggggtttttttttgg^^^^^gggggggggggggggggggg
ssssssssssssss^^^^ssssgggggtttttttttggg^^^^^gggggggggggggggggggg
sssssssssssss^^^^ssssggggggttttttttggggg^^^ggggggggggggggggggggg
sssssssssssss^^^^ssssggggggtttttttgggggggggggggggggggggggggggggg
sssssssssssss^^^^ssssgggggggttttgggggggggggggggggggggggggggggggg
sssssssssssssssssssssggggggggggggggggggggggggggggggggggggggggggg
sssssssssssssssssssssggggggggggggggggggggggggggggggggggggggggggg
sssssssssssssssssssssggggggggggggggggggggggggggggggggggggtttgggg
ssssssssssss^^^^ssssgggggggggggggggggggggggggggggggggggtttttttgg
sssssssssss^^^^ssssggggggggggggwwwwwggggggggggggggggggttttttttgg
ssssssssss^^^^ssssgggggggggwwwwwwwwwwwwwgggggggggggggtttttttttgg
ssssssss^^^^ssssggggggggwwwwwwwwwwwwwwwwwwwgggggggggtttttttttggg
sssssss^^^^ssssgggggggwwwwwwgggggggggggwwwwwwgggggggtttttttttggg
sssss^^^^ssssgggggggwwwwwgggggggggggggggggwwwwwgggggttttttttgggg
ssss^^^^ssssgggggwwwwwwgggggggggggggggggggggwwwwwwgggtttttgggwww
ssss^^^^sssswwwwwwwwwgggggggggggggggggggggggggwwwwwwwwwwwwwwwwww
ssss^^^^sssswwwwwwgggggggggggggtttttgggggggggggggwwwwwwwwwwwwwgg
ssss^^^^sssswwgggggggggggggggttttttttggggggggggggggggwwwwwgggggg
ssssss^^^^ssssggggggggggggggtttttttttggggggggggggggggggggggggggg
sssssss^^^^ssssgggggggggggggtttttttttggggggggggggggggggggggggggg
sssssssss^^^^ssssggggggggggtttttttttgggggggggggggggggggggggggggg
ssssssssss^^^^ssssgggggggggttttttttggggggggggggggggggggggggggggg
sssssssssss^^^^ssssggggggggtttttttgggggggggggggggggggggggggggggg
ssssssssssss^^^^ssssgggggggggtttgggggggggggggggggggggggggggggggg
end

# Degrees, and the direction that's uphill.
slope-map
0 0 0 1SW 1SW 1SW 2SW 2SW 3SW 5SW 6SW 8SW 10SW 12SW 13SW 14SW 13SW 12SW 10SW 8SW 6SW 5SW 3SW 2SW 2SW 1SW 1SW 1SW 0 0 0 0 0 0 0 0 0 0 0 0 0 0 0 0 0 0 0 0 0 0 0 0 0 0 0 0 0 0 0 0 0 0 0 0
0 0 0 0 0 1SW 1SW 1SW 2SW 2SW 3SW 5SW 6SW 8SW 10SW 12SW 13SW 13SW 13SW 11SW 10SW 8SW 6SW 4SW 3SW 2SW 1SW 1SW 1SW 0 0 0 0 0 0 0 0 0 1S 1S 1S 1S 1S 1S 1S 0 0 0 0 0 0 0 0 0 0 0 0 0 0 0 0 0 0 0
0 0 0 0 0 0 0 1SW 1SW 1SW 2SW 2SW 3SW 5SW 6SW 8SW 9SW 11SW 12SW 12SW 11SW 9SW 8SW 6SW 4SW 3SW 2SW 2SW 1SW 1SW 0 0 0 0 0 0 0 1SE 1SE 1S 1S 1S 1S 1S 1SW 1SW 0 0 0 0 0 0 0 0 0 0 0 0 0 0 0 0 0 0
0 0 0 0 0 0 0 0 0 1SW 1SW 1SW 2SW 2SW 3SW 4SW 6SW 7SW 8SW 9SW 9SW 9SW 8SW 6SW 5SW 4SW 3SW 2SW 1SW 1SW 1SW 0 0 0 0 0 1SE 1SE 2SE 2S 2S 2S 2S 2S 2SW 1SW 1SW 0 0 0 0 0 0 0 0 0 0 0 0 0 0 0 0 0
0 0 0 0 0 0 0 0 0 0 0 1SW 1SW 1SW 2SW 3SW 4SW 5SW 6W 7W 7W 7W 7W 6W 5W 4W 3W 2W 1W 1W 1W 0 0 0 0 1SE 1SE 2SE 2SE 3SE 3S 3S 3S 3SW 2SW 2SW 1SW 1SW 0 0 0 0 0 0 0 0 0 0 0 0 0 0 0 0
0 0 0 0 0 0 0 0 0 0 0 1W 1W 1W 2W 2W 3W 4W 5W 6W 7W 7W 6W 5W 4W 3W 3W 2W 1W 1W 1W 0 0 0 0 1SE 1SE 2SE 3SE 3SE 3S 3S 3S 3SW 3SW 2SW 2SW 1SW 1W 0 0 0 0 0 0 0 0 0 0 0 0 0 0 0
0 0 0 0 0 0 0 0 0 0 1NW 1NW 1NW 2NW 2NW 3NW 4NW 5NW 6NW 7NW 8NW 7NW 7NW 6NW 5NW 3NW 3NW 2NW 1NW 1NW 1NW 0 0 0 1E 1E 2E 3SE 3SE 3SE 3SE 3S 3SW 3SW 3SW 3SW 2W 1W 1W 0 0 0 0 0 0 0 0 0 0 0 0 0 0 0
0 0 0 0 0 0 0 0 0 1NW 1NW 1NW 2NW 2NW 3NW 4NW 5NW 7NW 8NW 8NW 8NW 8NW 7NW 5NW 4NW 3NW 2NW 2NW 1NW 1NW 0 0 0 0 1E 1E 2E 3E 3E 3SE 2SE 2S 2SW 3SW 3W 3W 2W 1W 1W 0 0 0 0 0 0 0 0 0 0 0 0 0 0 0
0 0 0 0 0 0 0 0 0 1NW 1NW 1NW 2NW 3NW 4NW 5NW 6NW 7NW 8NW 8NW 8NW 7NW 6NW 5NW 3NW 2NW 2NW 1NW 1NW 1NW 0 0 0 0 1E 1E 2E 3E 3E 3E 2E 0 2W 3W 3W 3W 2W 1W 1W 0 0 0 0 0 0 0 0 0 0 0 0 0 0 0
0 0 0 0 0 0 0 0 1NW 1NW 1NW 2NW 2NW 3NW 4NW 6NW 7NW 8NW 8NW 8NW 7NW 6NW 5NW 3NW 3NW 2NW 1NW 1NW 1NW 0 0 0 0 0 1E 1E 2E 3E 3E 3NE 2NE 2N 2NW 3NW 3W 3W 2W 1W 1W 0 0 0 0 0 0 0 0 0 0 0 0 0 0 0
0 0 0 0 0 0 0 0 1W 1W 1W 2W 3W 4W 5W 6W 7W 7W 7W 7W 6W 5W 4W 3W 2W 1W 1W 1W 0 0 0 0 0 0 1E 1E 2E 3NE 3NE 3NE 3NE 3N 3NW 3NW 3NW 3NW 2W 1W 1W 0 0 0 0 0 0 0 0 0 0 0 0 0 0 0
0 0 0 0 0 0 0 0 1W 1W 1W 2W 3W 4W 5W 6W 6W 7W 7W 6W 5W 4W 3W 2W 2W 1W 1W 1W 0 0 0 0 0 0 1NE 1NE 2NE 2NE 3NE 3NE 3N 3N 3N 3NW 3NW 2NW 2NW 1NW 1W 0 0 0 0 0 0 0 0 0 0 0 0 0 0 0
0 0 0 0 0 0 0 0 1W 1W 1W 2W 3W 4W 5W 6W 6W 7W 7W 6W 5W 4W 3W 2W 2W 1W 1W 1W 0 0 0 0 0 0 0 1NE 1NE 2NE 2NE 3NE 3N 3N 3N 3NW 2NW 2NW 1NW 1NW 0 0 0 0 0 0 0 0 0 0 0 0 0 0 0 0
0 0 0 0 0 0 0 0 1W 1W 1W 2W 3W 3W 4W 5W 6W 7W 7W 6W 5W 4W 3W 2W 2W 1W 1W 1W 0 0 0 0 0 0 0 0 1NE 1NE 2NE 2N 2N 2N 2N 2N 2NW 1NW 1NW 0 0 0 0 0 0 0 0 0 0 0 0 0 0 0 0 0
0 0 0 0 0 0 0 0 1W 1W 1W 2W 3W 3W 4W 5W 6W 7W 7W 6W 5W 4W 3W 2W 2W 1W 1W 1W 0 0 0 0 0 0 0 0 0 1NE 1NE 1N 1N 1N 1N 1N 1NW 1NW 0 0 0 0 0 0 0 0 0 0 0 0 0 0 0 0 0 0
0 0 0 0 0 0 0 0 1W 1W 2W 2W 3W 4W 5W 6W 7W 7W 7W 6W 5W 4W 3W 2W 2W 1W 1W 1W 0 0 0 0 0 0 0 0 0 0 1N 1N 1N 1N 1N 1N 1N 0 0 0 0 0 0 0 0 0 0 0 0 0 0 0 0 0 0 0
0 0 0 0 0 0 1NW 1NW 1NW 2NW 2NW 3NW 4NW 5NW 7NW 8NW 8NW 8NW 8NW 7NW 6NW 4NW 3NW 2NW 2NW 1NW 1NW 1NW 0 0 0 0 0 0 0 0 0 0 0 0 0 0 0 0 0 0 0 0 0 0 0 0 0 0 0 0 0 0 0 0 0 0 0 0
0 0 0 0 0 1NW 1NW 1NW 2NW 3NW 4NW 5NW 7NW 8NW 9NW 10NW 10NW 10NW 8NW 7NW 5NW 4NW 3NW 2NW 1NW 1NW 1NW 0 0 0 0 0 0 0 0 0 0 0 0 0 0 0 0 0 0 0 0 0 0 0 0 0 0 0 0 0 0 0 0 0 0 0 0 0
0 0 0 1NW 1NW 1NW 2NW 3NW 4NW 5NW 7NW 8NW 10NW 11NW 12NW 12NW 11NW 9NW 7NW 6NW 4NW 3NW 2NW 1NW 1NW 1NW 0 0 0 0 0 0 0 0 0 0 0 0 0 0 0 0 0 0 0 0 0 0 0 0 0 0 0 0 0 0 0 0 0 0 0 0 0 0
0 1NW 1NW 1NW 2NW 2NW 3NW 5NW 6NW 8NW 10NW 11NW 12NW 13NW 12NW 10NW 9NW 7NW 5NW 4NW 3NW 2NW 1NW 1NW 1NW 0 0 0 0 0 0 0 0 0 0 0 0 0 0 0 0 0 0 0 0 0 0 0 0 0 0 0 0 0 0 0 0 0 0 0 0 0 0 0
1NW 1NW 1NW 2NW 3NW 4NW 5NW 7NW 9NW 10NW 12NW 12NW 12NW 11NW 9NW 7NW 6NW 4NW 3NW 2NW 1NW 1NW 1NW 0 0 0 0 0 0 0 0 0 0 0 0 0 0 0 0 0 0 0 0 0 0 0 0 0 0 0 0 0 0 0 0 0 0 0 0 0 0 0 0 0
1NW 1NW 2NW 3NW 4NW 5NW 7NW 8NW 10NW 11NW 11NW 10NW 9NW 7NW 6NW 4NW 3NW 2NW 2NW 1NW 1NW 0 0 0 0 0 0 0 0 0 0 0 0 0 0 0 0 0 0 0 0 0 0 0 0 0 0 0 0 0 0 0 0 0 0 0 0 0 0 0 0 0 0 0
1NW 2NW 2NW 3NW 4NW 5NW 7NW 8NW 8NW 8NW 8NW 7NW 6NW 4NW 3NW 2NW 2NW 1NW 1NW 1NW 0 0 0 0 0 0 0 0 0 0 0 0 0 0 0 0 0 0 0 0 0 0 0 0 0 0 0 0 0 0 0 0 0 0 0 0 0 0 0 0 0 0 0 0
1W 2W 2W 3W 4W 5W 6W 7W 7W 7W 6W 5W 4W 3W 2W 2W 1W 1W 1W 0 0 0 0 0 0 0 0 0 0 0 0 0 0 0 0 0 0 0 0 0 0 0 0 0 0 0 0 0 0 0 0 0 0 0 0 0 0 0 0 0 0 0 0 0
1SW 2SW 2SW 3SW 4SW 5SW 6SW 7SW 7SW 7SW 7SW 6SW 5SW 3SW 3SW 2SW 1SW 1SW 1SW 0 0 0 0 0 0 0 0 0 0 0 0 0 0 0 0 0 0 0 0 0 0 0 0 0 0 0 0 0 0 0 0 0 0 0 0 0 0 0 0 0 0 0 0 0
1SW 1SW 2SW 3SW 4SW 5SW 7SW 8SW 9SW 10SW 9SW 8SW 7SW 6SW 4SW 3SW 2SW 2SW 1SW 1SW 0 0 0 0 0 0 0 0 0 0 0 0 0 0 0 0 0 0 0 0 0 0 0 0 0 0 0 0 0 0 0 0 0 0 0 0 0 0 0 0 0 0 0 0
1SW 1SW 2SW 2SW 3SW 5SW 6SW 8SW 9SW 11SW 11SW 11SW 10SW 9SW 7SW 5SW 4SW 3SW 2SW 1SW 1SW 1SW 0 0 0 0 0 0 0 0 0 0 0 0 0 0 0 0 0 0 0 0 0 0 0 0 0 0 0 0 0 0 0 0 0 0 0 0 0 0 0 0 0 0
0 1SW 1SW 1SW 2SW 3SW 4SW 6SW 7SW 9SW 11SW 12SW 12SW 11SW 10SW 8SW 6SW 5SW 4SW 3SW 2SW 1SW 1SW 1SW 0 0 0 0 0 0 0 0 0 0 0 0 0 0 0 0 0 0 0 0 0 0 0 0 0 0 0 0 0 0 0 0 0 0 0 0 0 0 0 0
0 0 1SW 1SW 1SW 2SW 3SW 4SW 5SW 6SW 8SW 10SW 11SW 12SW 11SW 10SW 9SW 7SW 5SW 4SW 3SW 2SW 1SW 1SW 1SW 0 0 0 0 0 0 0 0 0 0 0 0 0 0 0 0 0 0 0 0 0 0 0 0 0 0 0 0 0 0 0 0 0 0 0 0 0 0 0
0 0 0 0 1SW 1SW 1SW 2SW 3SW 4SW 5SW 7SW 8SW 10SW 10SW 10SW 9SW 8SW 7SW 5SW 4SW 3SW 2SW 1SW 1SW 1SW 0 0 0 0 0 0 0 0 0 0 0 0 0 0 0 0 0 0 0 0 0 0 0 0 0 0 0 0 0 0 0 0 0 0 0 0 0 0
0 0 0 0 0 1SW 1SW 1SW 2SW 2SW 3SW 4SW 6SW 7SW 8SW 9SW 9SW 8SW 7SW 6SW 4SW 3SW 2SW 2SW 1SW 1SW 1SW 0 0 0 0 0 0 0 0 0 0 0 0 0 0 0 0 0 0 0 0 0 0 0 0 0 0 0 0 0 0 0 0 0 0 0 0 0
0 0 0 0 0 0 1SW 1SW 1SW 2SW 2SW 3SW 4SW 5SW 6SW 7SW 7SW 7SW 7SW 6SW 4SW 3SW 2SW 2SW 1SW 1SW 1SW 0 0 0 0 0 0 0 0 0 0 0 0 0 0 0 0 0 0 0 0 0 0 0 0 0 0 0 0 0 0 0 0 0 0 0 0 0
end
