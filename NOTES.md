# Notes

## Open questions
- **Where is the list of a set's files kept?** The spec doesn't say. It's a catalog on the set's first disk, the index disk, so opening a set takes one disk and not all of them. The price is that each batch of changes ends on that disk, and that a set can't be opened without it. Nothing rebuilds a lost index disk. Should something?
- **Does asking again count as asking twice?** It's taken not to. A batch asks for a disk once, and if the operator puts in a wrong or outdated one, it rejects that one and says why, until they find the right one or give up.
- **What is an empty range?** It's taken to be a part of a file that was never written, because a write began past the file's end. It reads as zeros.

## Rules that must always hold
1. Nothing is written to a disk other than the one requested, even if someone changes disks partway through.
2. A missing piece is reported, and never mistaken for an empty range.
3. A batch of reads asks for each disk at most once, starting with the one already inserted.
4. An old copy of a disk is never taken for the current one, when any disk that's been seen shows otherwise.
5. I read back what I wrote. Writing to one file never harms another.
6. If the power fails or I give up on a batch of changes, I have all of it or none of it.
7. The memory that's used doesn't grow with my files, my disks or my batches.
