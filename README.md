# aligned

An editable sequence of sized items with alignment requirements, which gives any item's offset in logarithmic time.
