allergen: sesame
test strip: false positive 1%, false negative 5%
point p1: strip
point p2: strip
point p3: strip
point p4: strip
point p5: strip
point p6: strip
point p7: strip
point p8: strip
source s1: 3%
  reaches p1: 90%
  reaches p4: 20%
source s2: 5%
  reaches p2: 87%
  reaches p5: 22%
source s3: 7%
  reaches p3: 84%
  reaches p6: 24%
source s4: 9%
  reaches p4: 81%
  reaches p7: 26%
source s5: 11%
  reaches p5: 78%
  reaches p8: 28%
source s6: 13%
  reaches p1: 30%
  reaches p6: 75%
source s7: 15%
  reaches p2: 32%
  reaches p7: 72%
source s8: 17%
  reaches p3: 34%
  reaches p8: 69%
source s9: 19%
  reaches p1: 66%
  reaches p4: 36%
source s10: 21%
  reaches p2: 63%
  reaches p5: 38%
source s11: 23%
  reaches p3: 60%
  reaches p6: 40%
source s12: 25%
  reaches p4: 57%
  reaches p7: 42%
source s13: 27%
  reaches p5: 54%
  reaches p8: 44%
