# Two Rivers, Rival Signs

Two-pen plotter drawings in which a black river and a brown river share one channel and try to
out-advertise each other all the way downstream.
