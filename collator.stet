// Assembles page readings into two-sided ballot sheets and balanced batches.
