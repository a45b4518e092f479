0nŽ67urJAY8åÃ•_ÿ$FØ
@õÃ™úHYXLÇ£Ã