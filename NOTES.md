# Notes

## Rules that must always hold
1. Every step comes after the steps that supply its inputs, and steps that write overlapping paths keep their order.
2. Stable work never sits behind a step that changes more often, unless it has to wait.
3. Each step runs with its own user, directory, variables and arguments, and never with another step's.
4. A step's commands get exactly the value of each variable and argument that's accepted, whatever characters it has, under dash and under bash. An argument's is the value that I gave, or else that step's default.
5. A path that I marked for building only never reaches the final stage, by way of any builder.
6. Nothing else is lost. Every step runs, and finds the last version of each output that it uses, whichever builder wrote it. The final image has the last version of every unmarked output.
7. Every file that I copy in is where I said, and it never takes the place of a folder that I named.
8. A file that a build step ships is at the path that I declared, unless a folder there came with the run image, or the final stage made one and declared no output in it.
9. A copy never deletes a file that came with the image, or leaves one that a build step deleted from my own outputs, whatever links are on the way to the path that I declared. Nothing is cleared beyond a link that's inside an output and leads out of it.
10. Clearing a path never takes away the owner or permissions of the folder that's about to be copied into.
11. When I ask what a changed file repeats, no step that would run again is left out. The file repeats a step in a builder only if that builder has by then copied it in, or taken a copy from repeated work.
12. Building with another value for an argument repeats the steps that take it, and none that comes before the first of them.

## Other rules
### Order
- A step that has to own its directory should declare that it writes it.
- Only the users `root` and `0` count as root's, so a step whose user is `0:0` uses the account files.

### Where a step runs
- A step that only copies files stays out of the final stage if later build steps, in any builders, replace all of them.
- If a step names a builder and also sets `needs_build_image`, the builder wins.
- Build steps that ship nothing, such as tests, still run: the final stage copies an empty folder from each builder that ends with some. That's /.recipe-empty, which is cleared first if a step or the builder's setup may have left something there.

### Copies
- If a step runs in several builders and not in the final stage, its outputs ship from the first of them: the main one, and then as they're declared.
- If a step writes inside another builder's output, the final stage copies each from its own builder, the outer one first.
- An output isn't copied into a builder if a later output that contains it is copied in its place.
- Outputs that are copied into a builder for the same step arrive in the order that they were written.
- The folders inside a copy take the owners and permissions that they have in the builder that it's from.

### Clearing
- Clearing also removes the folders inside the copy that only led to what's cleared. If a removal fails, the build stops.
- A folder also gives way to a file that's copied with a folder above it. There, either exception in rule 8 stops the build.
- If the image has a link to a folder at an output's own path, the link stays and that folder is cleared. A link that a step made there is removed, unless the image had something at that path.
- A file still counts as the image's if a step has moved its folder, and left a link that's on the way to the output.
- If a folder above an output has a name that needs quoting, clearing for it misses the cache whenever its builder changes. It also needs `readlink`, if the builder has a link on the way.

### Refusals
- A step needs a name of its own, and some files or commands.
- A builder may have any name that a step could, even a step's own, but not another builder's. Names are compared exactly.
- A declared path can't have a backslash or a control character, begin with `~` or `$`, or climb above its top folder.
- The name of a variable or an argument is letters, digits and underscores, and doesn't begin with a digit. A step has it once among its arguments and variables, and the launch has it once.
- An argument's default has no line feed, carriage return or zero byte.
- A step with no commands ignores its variables as it does its arguments, but a bad one of either is still refused.
- A build step that writes / is refused, since its builder's whole image would be copied. With any path marked, so is copying files to /, which includes `./` in a step whose directory is /.
- A marked path that no step writes is refused if every builder, the main one included, has the run image and no setup commands. A builder with no steps counts too. Names are read as Docker reads them, so `gcc` is `docker.io/library/gcc:latest`.
- A launch whose program's path climbs above the root is refused.

### The recipe's text
- The launch's command is written as ENTRYPOINT, so it replaces the run image's own.
- An image with no tag that's named like a stage, such as `build`, is written with `:latest`.
- The recipe gives a builder's name in a comment. Its stages are named by its place in the list, as `build-b1`.
- A step that has UID or GROUPS, as an argument or a variable, needs `env` in its image.

### What a caller is told
- `repeated_by` may name too many steps: it doesn't read .dockerignore, and supposes that a repeated step writes different bytes.
- A change to a file whose name ends in .dockerignore counts as a change to every file that's copied in.
- A new refusal may add a case to `Place` or `Reason`.
