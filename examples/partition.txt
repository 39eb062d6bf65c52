# Two owners claim the same name while their regions are apart.
regions eu us ap
partition eu | us | ap
claim eu ann Acme
claim us bob A.C.M.E
# This is the name that bob's fallback will collide with.
claim ap cat acme2

partition eu us | ap
wait 1s
show

heal
wait 1s
show
