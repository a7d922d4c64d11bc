title "Store health"

let paid = "paid" = status
let sales = SUM(amount where not is_test and paid over last 30 days)

show "ARPU"     = sales / count_distinct(player_id over last 30 days)  # from the wiki
show "With ads" = -sum(refund over last 30 days) + sum(ad_income) + sales
show "Fee"      = sales * 0.25
show "Old ARPU" = sum(amount where paid over last 30 days) / [active_players]
