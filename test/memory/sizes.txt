# The sizes that test/memory.sh checks, as blocks, pages and logs. Each has to keep to README.md's
# formulas, and to any other limits on its line.

# README.md's own card needs under 8 KiB in all.
1024 64 8  in_field=8191 in_local=8191

# Users were promised these figures, whatever becomes of the formulas.
1024 64 16  map=8432  stack=1792 mount_stack=2052 in_local=10484
64 64 32    map=8632  stack=1672 mount_stack=1936 in_local=10568
512 128 8   map=6288  stack=2112 mount_stack=2626 in_local=8914
512 64 24   map=8400  stack=1728 mount_stack=1990 in_local=10390
256 255 16  map=17488 stack=2842 mount_stack=3866 in_local=21354
512 64 10   map=4760  stack=1728 mount_stack=1986 in_local=6746

# A tiny card, the most pages and the most blocks.
16 4 2
256 255 4
65533 2 2

# These logs are small enough for the compiler to unroll a loop over all of their pages.
512 32 4
64 4 32

# Few blocks leave the least room for a merge's scratch space.
1 255 32

# The tables of these logs are as long as a vector, which the compiler likes to align.
7 8 16
15 16 16

# The calls of a small card are inlined into its owner, where their frames add up. The first of
# these is the worst that's been found, and the last two are just too large to be allowed for that.
64 16 1
100 16 1
257 16 1
64 32 1
