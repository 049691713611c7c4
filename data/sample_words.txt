# A small sample of everyday Thai words, for the demo and the tests.

# Pronouns and people
ฉัน
ผม
ดิฉัน
เรา
คุณ
เธอ
เขา
มัน
ท่าน
พวก
ตัวเอง
คน
เด็ก
ผู้ชาย
ผู้หญิง
พ่อ
แม่
พี่
น้อง
ลูก
ตา
ยาย
เพื่อน
ครอบครัว
ครู
หมอ
ตำรวจ
นักเรียน
มเหสี
ดร.

# Questions and particles
อะไร
ใคร
ไหน
ที่ไหน
ทำไม
อย่างไร
ยังไง
เมื่อไร
เท่าไร
กี่
ไหม
หรือ
เปล่า
ครับ
ค่ะ
คะ
นะ
สิ
เถอะ
ล่ะ
หน่อย
เลย
ด้วย
สวัสดี
ขอบคุณ
ขอโทษ
ใช่

# Grammar
ไม่
ได้
จะ
กำลัง
แล้ว
ยัง
เคย
ต้อง
ควร
อาจ
คง
อย่า
ก็
และ
แต่
กับ
กัน
ของ
ที่
ซึ่ง
ว่า
ถ้า
เพราะ
เพื่อ
จึง
ให้
ใน
บน
ใต้
จาก
ถึง
ก่อน
หลัง
นี้
นั้น
นี่
นั่น
ทุก
อีก
แค่
การ
ความ
เป็น
คือ
มี
อยู่

# Verbs
ไป
มา
กลับ
ออก
เข้า
ขึ้น
ลง
เดิน
วิ่ง
นั่ง
นอน
กิน
ดื่ม
ดู
เห็น
มอง
ฟัง
ได้ยิน
พูด
บอก
ถาม
ตอบ
อ่าน
เขียน
แปล
เรียน
ทำ
ทำงาน
เล่น
ซื้อ
ขาย
หา
เจอ
พบ
รอ
รับ
ส่ง
ช่วย
ขอ
เอา
ใช้
เปิด
ปิด
ลอง
เปลี่ยน
รู้
รู้จัก
เข้าใจ
คิด
คิดถึง
จำ
ลืม
เชื่อ
รัก
ชอบ
อยาก
กลัว
เสีย
เสียใจ
ตาย
หนี
หาม
เห
ตาก
เที่ยว

# Descriptions
ดี
มาก
น้อย
ใหญ่
เล็ก
ใหม่
เก่า
สวย
ร้อน
หนาว
เร็ว
ช้า
ไกล
ใกล้
จริง
อร่อย
หิว
เหนื่อย
สบาย
อันตราย
ปลอดภัย
เหมือน
กลม
ที่สุด

# Things and places
บ้าน
ห้อง
ประตู
โรงเรียน
โรงพยาบาล
ตลาด
ร้าน
ถนน
ทาง
เมือง
ประเทศ
ไทย
กรุงเทพ
กรุงเทพฯ
ทะเล
เกาะ
รถ
รถไฟ
เรือ
ข้าว
น้ำ
อาหาร
กาแฟ
ปลา
แมว
หมา
เงิน
งาน
หนังสือ
หนัง
การ์ตูน
เพลง
โทรศัพท์
ภาษา
ชื่อ
เรื่อง
ปัญหา
ชีวิต
ใจ
มือ
ตัว
สี
ลม
ฝน
ตก
อากาศ

# Time and numbers
วัน
วันนี้
พรุ่งนี้
เมื่อวาน
ตอนนี้
ตอน
เช้า
เย็น
คืน
เวลา
นาที
ชั่วโมง
เดือน
ปี
จันทร์
ครั้ง
หนึ่ง
สอง
สาม
สี่
ห้า
สิบ
ร้อย
บาท
