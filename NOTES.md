# Notes

## Open questions
- **Should a local alteration survive an update?** The spec wants every ship at the same target, so it doesn't stay in the live tree. The whole replaced tree is kept in the work folder, but only until the next update. Applying the same update again counts as one if the tree has changed at all, as when a player has added a thumbnail. So does updating another tree with the same work folder, which nothing prevents.
- **Should a linked file be read twice, to close the last gap in rule 3?** That would double the reading in an update, so it's only read again if its size or either of its times has moved. Those can't show damage that comes after the first reading and moves no time, such as rot, or an edit in the same tick of the disk's clock as the one before it. A write through a memory map moves no time either. A file that's open for writing is copied for that reason, but Linux only says which those are to root and to the file's owner. Linking moves the time of change too, so they also miss an edit that's made within a tick (at most 10 ms on most disks) of the link and has its modification time put back. The next `check` finds all of these.
- **Must an update prove who made it?** The spec doesn't say so. Damage in transit is detected, but nothing is signed, so whoever can write to an update decides what the ship gets.
- **Should a file that moves keep its owner?** It does, since it's linked. So someone who can put a file anywhere in the tree can come to own a new or changed path of the target, by planting its content. Copying such a file would stop that, but a renamed film would then take space twice, and could lose its rightful owner.
- **Should a tree that matches no inventory need a flag?** It's updated without one, so that an altered tree can be. But so is the wrong folder, and an old update can take a ship back an edition.
- **Should a ship's own set-ID bits, ACLs and security labels survive?** A set-ID program loses its bit even if it hasn't changed. Folders and copied files lose their ACLs and extended attributes, apart from the top's access ACL. They could be taken from the old tree, as owners are.
- **Should an old tree that can't be removed stop later runs?** One with an immutable file, a damaged one or another user's folder stays in new/, and then `check` and `apply` fail until someone moves that away. The program could set it aside itself, but those would pile up.

## Rules that must always hold
1. One update is enough for every ship whose inventory it was built from.
2. We never pay to send a content twice, or to send one that every ship already has.
3. Nothing that was altered or damaged, aboard or in transit, gets into the new tree.
4. The live tree stays untouched until every target file has a verified source.
5. Whatever fails, even the power, passengers see the whole old tree or the whole new one.
6. A request asks for just the contents that the ship can't find, and its answer is enough to finish.
7. An update doesn't destroy the tree that it replaces.

## Other rules
- An edition is a tree's paths, contents, symbolic links, permission bits and sticky bits. Owners, times, set-ID bits, ACLs, extended attributes and hard links don't travel.
- The top folder keeps the ship's own mode, owner and access ACL, as far as the user may set them.
- A linked file keeps its owner and times. Anything else gets the owner and group of the same path in the old tree, or of the nearest one above, as far as the user may set them. A folder gets its set-group-ID bit in the same way.
- A file is copied, and not linked, if its mode changes, if its content comes from outside the live tree, if some program had it open for writing when it was read, or if linking would join two paths that were separate files.
- Symbolic links in a tree are made exactly as the target has them, even if they lead outside, and are never followed.
- A tree that matches no inventory is still updated if every content can be found. The output says that it was altered or is unknown.
- Contents are looked for in the live tree, the update, each `--also` folder and the previous tree, in that order.
- Aboard, a file or a link that can't be looked up or read gets a warning and counts as absent. Pipes, sockets and devices stay with the old tree. A folder of the live tree that can't be listed stops the command.
- A target with an unreadable file, a pipe, a socket or a device is refused. So is one that changes while it's scanned, and a request that the target can't answer in full.
- An update or a parcel appears whole or not at all, and never replaces an existing folder. No output may be inside the tree that it's made from, or be a symbolic link.
- A tree is refused if it's a link, is a mount point, has a folder or a readable file mounted in it, or holds the update, the work folder or the folder that the program was started in.
- A work folder that has someone else's files in it, or that another run is using, is refused.
- An empty file is a content like any other, and is requested if none is found. So is a file that's moved aboard during the scan.
- A request is removed by the first run that finds nothing missing.
- If a run is killed just before its swap, previous holds the new tree until the next `check` or `apply` puts the right one back.
