farm well         lead    MEASURE AGAIN: never measured
farm well         copper  MEASURE AGAIN: never measured
farm well         lead    MEASURE AGAIN: the reading was lost
farm well         copper  MEASURE AGAIN: the reading was lost
farm well         lead    MEASURE AGAIN: no passing check after it
farm well         copper  MEASURE AGAIN: no passing check after it
farm well         lead    MEASURE AGAIN: it read above the range
farm well         copper  MEASURE AGAIN: it read above the range
farm well         lead    MEASURE AGAIN: the reading can't be trusted, and the lead may be HIGH
farm well         copper  MEASURE AGAIN: the reading can't be trusted, and the copper may be HIGH
