# spanjoin
A Stet package that joins two lists of spans, and reports the parts that nothing covered.
