expect fullest([6.0, 5.0, 7.0, 4.5], 10.0) == [1, 3]
expect fullest([11.0], 10.0).is_empty()
