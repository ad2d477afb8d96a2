# SCANNER FEED card BATCH COUNT
# SCANNER FEED front|back STYLE LENGTH
# SCANNER end|jam
# WHO list BATCH SHEETS ASIDE STYLE...   (with --manifest)
# WHO withdraw BATCH                     (with --manifest)

north 1 card P1 2
north 2 front city 280
north 2 back city 279
north 3 back city 281   # This sheet is upside down.
north 3 front city 281

north 4 card P2 3
south 1 card P3 2
north 5 front city 280
south 2 front rural 356
north 5 back city 280
south jam
north 6 front city 402  # Two sheets overlap.
north 6 back city 402
north end

# Staff separate P2's sheets, and rescan it on the other scanner.
south 3 card P2 3
south 4 front city 280
south 4 back city 280
south 5 front city 280
south 5 back city 280
south 6 front rural 356
south 6 back rural 355
south end

# Someone picks up P1 in place of P3.
north 7 card P1 2
north 8 front city 280
north end
