# Renames and releases cross a bad network. Try it with several values of --seed.
regions eu us ap
faults loss=40% duplicate=20% delay=500ms
claim eu ann Northwind
claim us bob Contoso
claim ap cat Fabrikam
wait 10s

# Both owners want the same new name, and dan wants the one that bob seems to have left.
partition eu | us ap
rename eu ann Blue Sky
rename us bob blue-sky
claim us dan Contoso
release ap cat
claim ap eve fabrikam
wait 3s
show

# Only one direction comes back at first.
heal
cut us eu
cut ap eu
wait 3s
heal
wait 10s
show
