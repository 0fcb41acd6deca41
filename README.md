# Last Whale Asleep

A quick party game for sleeping sperm whales, served over plain TCP. SPEC.md describes it.

    stet build
    tmp/main --listen 127.0.0.1:4000
