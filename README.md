# One Repair for Many

A UDP server that loads newspaper carriers' handhelds through a shared depot radio. SPEC.md describes it.
