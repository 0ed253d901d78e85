expect is_date(each(2024_02_29, 2023_12_31, 1000_01_01, 9999_12_31))
expect not is_date(each(2023_02_29, 2024_04_31, 2024_13_01, 2024_03_00, 10000_01_01))
expect not is_date(each(24_03_15, 2024_03, 15_03_2024, 0, -2024_03_15, Int.min_value()))

expect is_month(each(2024_01, 2024_12, 1000_01, 9999_12))
expect not is_month(each(2024_00, 2024_13, 24_03, 2024_03_01, 0, -2024_03))

expect month_of(2024_03_31) == 2024_03
expect month_before(2024_03) == 2024_02 and month_before(2024_01) == 2023_12
expect month_text(2024_03) == "2024-03"
