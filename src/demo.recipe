-- The bug shows up for just these three orders.
source shop.db
fixture bug.db
budget 100 rows
budget 100 KB

link orders(coupon_code) -> coupons(code)

pick orders 42, 137, 555
  with line_items
    with refunds
