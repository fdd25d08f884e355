CREATE TABLE employees (
  id INTEGER PRIMARY KEY,
  name TEXT NOT NULL,
  manager_id INTEGER REFERENCES employees
);
CREATE TABLE customers (
  id INTEGER PRIMARY KEY,
  name TEXT NOT NULL,
  account_manager_id INTEGER REFERENCES employees,
  home_address_id INTEGER REFERENCES addresses -- Customers and addresses refer to each other.
);
CREATE TABLE addresses (
  id INTEGER PRIMARY KEY,
  customer_id INTEGER NOT NULL REFERENCES customers,
  street TEXT NOT NULL
);
CREATE TABLE products (id INTEGER PRIMARY KEY, name TEXT NOT NULL);
CREATE TABLE variants (
  product_id INTEGER REFERENCES products,
  size TEXT,
  cents INTEGER NOT NULL,
  PRIMARY KEY (product_id, size)
) WITHOUT ROWID;
CREATE TABLE coupons (code TEXT COLLATE NOCASE PRIMARY KEY, percent INTEGER NOT NULL);
CREATE TABLE orders (
  id INTEGER PRIMARY KEY AUTOINCREMENT,
  customer_id INTEGER NOT NULL REFERENCES customers,
  address_id INTEGER NOT NULL REFERENCES addresses,
  coupon_code TEXT, -- Nobody declared this foreign key.
  placed_on TEXT NOT NULL
);
CREATE TABLE line_items (
  order_id INTEGER REFERENCES orders,
  line INTEGER,
  product_id INTEGER NOT NULL,
  size TEXT NOT NULL,
  quantity INTEGER NOT NULL CHECK (quantity > 0),
  PRIMARY KEY (order_id, line),
  FOREIGN KEY (product_id, size) REFERENCES variants
);
CREATE TABLE refunds (
  id INTEGER PRIMARY KEY,
  order_id INTEGER NOT NULL,
  line INTEGER NOT NULL,
  reason TEXT NOT NULL,
  FOREIGN KEY (order_id, line) REFERENCES line_items
);
CREATE INDEX orders_by_customer ON orders (customer_id);
CREATE INDEX refunds_by_line ON refunds (order_id, line);
CREATE VIEW order_totals AS
  SELECT order_id, sum(quantity * cents) AS cents
  FROM line_items JOIN variants USING (product_id, size) GROUP BY order_id;

CREATE TEMP TABLE numbers (n INTEGER PRIMARY KEY);
INSERT INTO numbers
  WITH RECURSIVE up(n) AS (SELECT 1 UNION ALL SELECT n + 1 FROM up WHERE n < $orders)
  SELECT n FROM up;
CREATE TEMP TABLE words (n INTEGER PRIMARY KEY, given, family, street, color, garment);
INSERT INTO words VALUES
  (0, 'Ada', 'Okafor', 'Mill Lane', 'Moss', 'jacket'),
  (1, 'Bruno', 'Lindqvist', 'Quay Street', 'Rust', 'scarf'),
  (2, 'Chiyo', 'Marsh', 'Orchard Way', 'Slate', 'shirt'),
  (3, 'Dara', 'Núñez', 'Kiln Road', 'Plum', 'apron'),
  (4, 'Emeka', 'Tanaka', 'Ferry Hill', 'Ochre', 'sweater'),
  (5, 'Farah', 'O''Neill', 'Well Court', 'Ivory', 'cap'),
  (6, 'Göran', 'Haddad', 'Rope Walk', 'Teal', 'glove');
CREATE TEMP VIEW names AS
  SELECT numbers.n, a.given || ' ' || b.family AS person, a.color || ' ' || b.garment AS product,
    (numbers.n % 90 + 1) || ' ' || a.street AS street
  FROM numbers JOIN words a ON a.n = numbers.n % 7 JOIN words b ON b.n = numbers.n / 7 % 7;

INSERT INTO employees SELECT n, person, nullif((n + 2) / 4, 0) FROM names WHERE n <= 40;
INSERT INTO customers SELECT n, person, 11 + n % 30, 2 * n FROM names WHERE n <= $orders / 10;
INSERT INTO addresses SELECT n, (n + 1) / 2, street FROM names WHERE n <= $orders / 10 * 2;
INSERT INTO products SELECT n, product FROM names WHERE n <= 49;
INSERT INTO variants
  SELECT id, column1, 900 + id * 50 + column2 FROM products, (VALUES ('S', 0), ('M', 100), ('L', 200));
INSERT INTO coupons VALUES ('WELCOME', 10), ('SPRING', 15);
INSERT INTO orders
  SELECT n, customer, 2 * customer - n % 3 % 2,
    CASE n % 5 WHEN 0 THEN 'WELCOME' WHEN 2 THEN 'spring' END,
    date('2024-01-01', (n * 700 / $orders) || ' days')
  FROM (SELECT n, n * 7919 % ($orders / 10) + 1 AS customer FROM numbers);
INSERT INTO line_items
  SELECT n, column1, (n * 13 + column1 * 17) % 49 + 1, substr('SML', (n + column1) % 3 + 1, 1), n % 3 + 1
  FROM numbers CROSS JOIN (VALUES (1), (2), (3), (4)) WHERE column1 <= n % 4 + 1;
INSERT INTO refunds SELECT n / 7, n, 1, 'wrong size' FROM numbers WHERE n % 7 = 0;

-- Order 13 has the shop's one broken reference, since no product comes in this size.
UPDATE line_items SET size = 'XXL' WHERE order_id = 13 AND line = 2;
