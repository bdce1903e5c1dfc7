# Notes

## Open questions about the spec
- **What if an approved image is replaced after a summary was written, and the summary is then accepted?** The reviewer never saw that comparison, so that screen is skipped, and the group's other screens are approved.
- **What is a screen's "changed patch" if it changed in two places?** All of its changed pixels together, since accepting approves the whole image. So a screen is in one group at most.
- **Do "changed pixels match" if only their new colors do?** No. The old colors have to match too. Unchanged pixels between them don't matter.
- **How often is "keep alternating"?** Four appearances in turn, A B A B. A change that's undone once isn't unstable.
- **Which "simple pixel grids"?** PPM files, binary (P6) or plain (P3), with 255 levels a color.

## Rules that must always hold
1. Accepting a summary approves the exact images that it described, and nothing else, whatever has arrived since.
2. Screens share a group only if their changed pixels match exactly, and screens with the same patch do share one, wherever it is.
3. No change goes unseen: a finished screenshot that differs from its approved image is in a group, or is listed as unstable.
4. A comparison with an approved image that has been replaced is redone, and accepting it never overwrites the replacement.
5. A half-written image is never compared or approved.
6. A screen that keeps alternating between two appearances is listed as unstable, and is in no group.
7. A crash or a power cut never loses an acceptance, and never leaves half an approved image.
