# Masked Lines for Fosters

A relay that lets foster homes and adopters talk through a small pool of stand-in numbers.
