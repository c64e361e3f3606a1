# Each line has a network of networks.awk, a number of routes, and what cksum prints for their audit.
# That pins down every line, including which of several equally good lists a route gets. These come
# from an early version of the program, with plain searches. slow/checksums.sh gets them again.
uneven 250 832706683 75432
twice 250 3564577731 110353
all-but-one 250 714267187 77826
pairs 250 2067401069 116475
three-cores 250 3660293813 105140
backups 250 1026586714 10297974
barbell 250 623404468 11294097
line 250 1846572775 11200249
rails 250 2322808701 11422587
spur 5000 3336942627 225757384
