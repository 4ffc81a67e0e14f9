expect kind_of([0xff, 0xd8, 0xff, 0xe0]) == :jpeg
expect kind_of([0xff, 0xd8]) is none
expect kind_of("%PDF-") == :pdf and kind_of("%PDF 1.7") is none
expect kind_of([0x89, 'P', 'N', 'G', '\r', '\n', 0x1a, 0]) is none
