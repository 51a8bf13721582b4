# An oat bar line that should have no sesame. All of the numbers are made up.
allergen: sesame

test rapid strip: false positive 2%, false negative 10%
test lab ELISA: false positive 0.5%, false negative 2%

round: Monday
round: Tuesday

point oat intake: rapid strip
point scale: rapid strip
point mixer: rapid strip
point depositor: rapid strip
point oven belt: rapid strip
point cooling tunnel: lab ELISA
point slicer: rapid strip
point wrapper: lab ELISA
point air vent: lab ELISA
point wash sink: rapid strip

source oat delivery: 8%
  reaches oat intake: 90%
  reaches scale: 60%
  reaches mixer: 70%
  reaches depositor: 50%
source spice blend: 10%
  reaches scale: 80%
  reaches mixer: 70%
  reaches depositor: 50%
source shared scoop: 15%
  reaches scale: 90%
  reaches mixer: 40%
  reaches wash sink: 50%
source rework bin: 12%
  reaches mixer: 85%
  reaches depositor: 75%
  reaches slicer: 40%
  off in: Tuesday
source mixer seal: 6%
  reaches mixer: 95%
  reaches depositor: 60%
source release oil: 3%
  reaches depositor: 70%
  reaches oven belt: 90%
  reaches slicer: 30%
source shared trays: 20%
  reaches oven belt: 70%
  reaches cooling tunnel: 60%
  reaches wash sink: 70%
source bagel line dust: 15%
  reaches air vent: 95%
  reaches cooling tunnel: 60%
  reaches slicer: 30%
  reaches wrapper: 30%
source cleaning brushes: 10%
  reaches wash sink: 90%
  reaches depositor: 30%
  reaches slicer: 60%
source fitter's tools: 4%
  reaches depositor: 40%
  reaches slicer: 70%
  reaches wrapper: 40%
source staff lunches: 5%
  reaches slicer: 20%
  reaches wrapper: 60%
source returned pallets: 5%
  reaches oat intake: 50%
  reaches wrapper: 20%
