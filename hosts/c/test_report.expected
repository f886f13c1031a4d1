farm well         MEASURE AGAIN: never measured
farm well         MEASURE AGAIN: the reading was lost
farm well         MEASURE AGAIN: no passing check after it
farm well         MEASURE AGAIN: it read above the range
farm well         MEASURE AGAIN: the reading can't be trusted, and the lead may be HIGH
