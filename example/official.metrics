let real_purchase = status = 'paid' and not is_test

metric revenue = sum(amount where real_purchase over last 30 days)
metric active_players = count_distinct(player_id over last 30 days)
metric revenue_per_player = [revenue] / [active_players]
metric net_revenue = [revenue] - sum(refund over last 30 days)
metric store_fee = 0.3 * [revenue]
