# Left Flank, Right Flank

Counts the ways that one-sided camera trap records could belong to the same tigers.
