# Portrait studio flash packs
A UDP server that simulates studio flash packs. SPEC.md says what it's for.

    stet build
    tmp/main --port 7400 --data data
