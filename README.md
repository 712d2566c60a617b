# sizeclass
Designs an allocator's size classes from a histogram of its live requests.
