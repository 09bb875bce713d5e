# Notes

## Open questions
- **Who supplies an input?** SPEC.md doesn't say whether steps are listed in a working order. Here
  a read is supplied by the earlier steps that write any part of it, and a later writer stays later.
  Only if nothing earlier writes it do the later writers supply it, and move ahead. So a step that
  reads /src, listed between the copies of /src/a and /src/b, sees only the first.
- **What belongs in the final image?** SPEC.md only says what doesn't. Here it's every path that a
  step writes and that isn't marked for building only.
- **Which format?** SPEC.md names none. Here a recipe is a Dockerfile for Linux images.

## Rules that must always hold
1. Every step comes after the steps that supply its inputs.
2. Steps that write overlapping paths keep their order.
3. Each step runs with its own user, directory and environment, and never with another step's.
4. A path that I marked for building only never reaches the final stage.
5. Nothing else is lost: every step runs, and the final image has the last version of what it wrote.
6. Stable work never sits behind a step that changes more often, unless it has to wait.
7. When I ask what a changed file repeats, no step that would run again is left out.
