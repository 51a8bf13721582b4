allergen: sesame
test rapid strip: false positive 2%, false negative 10%

point mixer: rapid strip
point depositor: rapid strip
point wrapper: rapid strip

source rework bin: 12%       # the prior chance that it's present
  reaches mixer: 85%         # if it's present
  reaches depositor: 70%
source staff lunches: 5%
  reaches mixer: 20%
  reaches wrapper: 60%
