# floppyset
A floppy file system that spreads large files over a labeled set of disks, as SPEC.md describes.
