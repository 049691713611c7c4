# A small sample of words that go with what comes next, for the demo and the tests.
ไม่
จะ
กับ
