laptops ann bob
ann: assume choice: Every family of nonempty sets has a choice function.
ann: state zorn: A poset whose chains are bounded has a maximal element.
ann: state zermelo: Every set can be well-ordered.
sync

# Working apart, each proves one result from the other.
split ann | bob
ann: prove zorn by recursion from zermelo
bob: prove zermelo by extension from zorn
crash bob
heal
restart bob
sync
show ann

# A proof from the assumption settles both results.
ann: prove zorn by tower from choice
sync
show bob

# Bob sharpens the lemma, so its proofs and the one that uses it need another look.
bob: state zorn: A poset whose chains have upper bounds has a maximal element.
show bob

bob: recheck zorn by ann/tower
bob: recheck zermelo by extension
ann: retract zorn by recursion
sync
show ann
