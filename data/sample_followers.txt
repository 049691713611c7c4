# A small sample of words that go with what came before, for the demo and the tests.
นะ
ครับ
