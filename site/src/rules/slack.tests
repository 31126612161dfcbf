import ./notation { braid_of }

expect undone_by(braid_of("2 -2"), 1) == 0
expect undone_by(braid_of("2 -2"), 0) is none
expect undone_by(braid_of("2 2"), 1) is none
expect undone_by(braid_of("1 -2 4 5 2"), 4) == 1
expect undone_by(braid_of("2 3 -2"), 2) is none
