# Notes

## Open questions
- Is it all right that nothing is cleared beyond a link that's inside an output and leads out of it? Say a step makes /var/run/app/old, and a build step deletes it but declares all of /var. The copy of /var has only the link, so clearing /run/app would also lose the files that the build kept. Rule 5 wins, and old stays.

## Rules that must always hold
1. Every step comes after the steps that supply its inputs.
2. Steps that write overlapping paths keep their order.
3. Each step runs with its own user, directory and environment, and never with another step's. That includes its build arguments.
4. A path that I marked for building only never reaches the final stage, by way of any builder.
5. Nothing else is lost: every step runs, the final image has the last version of what it wrote, and a copy never deletes a file that came with the run image.
6. Stable work never sits behind a step that changes more often, unless it has to wait.
7. When I ask what a changed file repeats, no step that would run again is left out.
8. Every file that I copy in is where I said, and it never takes the place of a folder that I named.
9. Clearing a path never takes away the owner or permissions of the folder that's about to be copied into.
10. A file that a build step ships is at the path that I declared, unless a folder there came with the run image, or the final stage made one and declared no output in it.
11. A step finds the last version of each output that it uses, whichever builder wrote it, and the final image loses none that's unmarked.
12. A changed file repeats a step in a builder only if that builder has by then copied the file in, or taken a copy from repeated work.
13. A step's commands get exactly the value that I gave for an argument, or else that step's default, whatever characters it has.
14. Building with another value repeats the steps that take it, and none that comes before the first of them.
15. A copy never deletes a file that came with the image, or leaves one that a build step deleted from my own outputs, whatever links are on the way to the path that I declared.
16. A step's commands get exactly the value of each argument and variable that's accepted, under dash and under bash.

## Other rules
- A read is supplied by the earlier steps that write any part of it, and by later ones only if there are none.
- Every path that a step writes ships in the final image, unless it's marked for building only.
- A recipe is a Dockerfile for Linux images.
- Steps that change equally often, and are both ready, keep the order of the list.
- A step never overwrites a path before an earlier step has read it, unless it's that step's supplier.
- A step that edits a path in place, or reads files that it copies in itself, waits for no later writer of it.
- If a supplier is listed late and also overlaps its reader's output, the two are refused as a cycle.
- A step keeps its listed order with the steps that write its directory or a folder above it. One that has to own its directory should declare that it writes it.
- A step that isn't root's keeps its listed order with those that write /etc/passwd or /etc/group.
- A step that only copies files stays out of the final stage if later build steps, in any builders, replace all of them.
- A step that names a builder runs there, even if it also sets `needs_build_image`.
- If a step runs in several builders and not in the final stage, its outputs ship from the first of them: the main one, and then as they're declared.
- An output isn't copied into a builder if a later output that contains it is copied in its place.
- Outputs that are copied into a builder for the same step arrive in the order that they were written.
- If a step writes inside another builder's output, the final stage copies each from its own builder, the outer one first.
- The rules for clearing and copying, here and in rules 5, 9, 10 and 15, hold for a copy into a builder too. Its image, after its setup, stands in for the run image.
- Before a copy, what the final stage had already written there is removed, with the folders inside the copy that only led to it, so that deleted files stay deleted. If a removal fails, the build stops.
- If the image has a link to a folder at an output's own path, the link stays and that folder is cleared. A link that a step made there is removed, unless the image had something at that path.
- If a folder above an output has a name that needs quoting, clearing for it misses the cache whenever its builder changes. It also needs `readlink`, if the builder has a link on the way.
- A file still counts as the image's if a step has moved its folder, and left a link that's on the way to the output.
- A folder also gives way to a file that's copied with a folder above it. There, either exception in rule 10 stops the build.
- The folders inside a copy take the owners and permissions that they have in the builder that it's from.
- Build steps that ship nothing, such as tests, still run: the final stage copies an empty folder from each builder that ends with some. That's /.recipe-empty, which is cleared first if a step or the builder's setup may have left something there.
- A build step that writes / is refused, since its builder's whole image would be copied. With any path marked, so is copying files to /, which includes `./` in a step whose directory is /.
- A marked path that no step writes is refused if every builder, the main one included, has the run image and no setup commands. A builder with no steps counts too. Names are read as Docker reads them, so `gcc` is `docker.io/library/gcc:latest`.
- A launch whose directory, or whose program's path, is marked is refused. So is one whose program's path climbs above the root.
- The launch's command is written as ENTRYPOINT, so it replaces the run image's own.
- An image with no tag that's named like a stage, such as `build`, is written with `:latest`.
- A step needs a name of its own, and some files or commands.
- A builder may have any name that a step could, even a step's own, but not another builder's. Names are compared exactly.
- The recipe gives a builder's name in a comment. Its stages are named by its place in the list, as `build-b1`.
- A declared path can't have a backslash or a control character, begin with `~` or `$`, or climb above its top folder.
- A variable's name is letters, digits and underscores, doesn't begin with a digit, and is set once in a step or the launch.
- An argument's name follows the same rules, and a step has it once among its arguments and variables. Its default has no line feed, carriage return or zero byte.
- A step that has UID or GROUPS, as an argument or a variable, needs `env` in its image.
- A step with no commands ignores its arguments and variables, but a bad one is still refused.
- Arguments change neither the order nor where a step runs.
- An argument wins over a variable of the same name that comes with the image, but only in the steps that take it.
- A value that's given under an alias's exact name overrides that argument.
- A new refusal may add a case to `Place` or `Reason`.
- `repeated_by` may name too many steps: it doesn't read .dockerignore, and supposes that a repeated step writes different bytes.
- A change to a file whose name ends in .dockerignore counts as a change to every file that's copied in.
