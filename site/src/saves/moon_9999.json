{"moon":9999,"journal":["hint",{"step":"east"},{"step":"east"},{"step":"east"},{"step":"east"},{"step":"east"},{"step":"southeast"},{"step":"northeast"},{"step":"northeast"},{"step":"northeast"},{"step":"east"},{"step":"southeast"},{"step":"southeast"},{"step":"southeast"},{"step":"southeast"},{"step":"southeast"},{"step":"southwest"},{"step":"southwest"},{"step":"southwest"},{"step":"southeast"},{"step":"southeast"},{"step":"southeast"},{"step":"southeast"},{"step":"southeast"},{"step":"southeast"},{"step":"southwest"},{"step":"southwest"},{"step":"southwest"},{"step":"southeast"},{"step":"southeast"},{"step":"southeast"},{"step":"southeast"},{"step":"southeast"},{"step":"southeast"},{"step":"southeast"},{"step":"southeast"},{"step":"southeast"},"hint",{"step":"west"},{"step":"northwest"},{"step":"northwest"},{"step":"northwest"},{"step":"northwest"},{"step":"northwest"},{"step":"north"},{"step":"north"},{"step":"north"},{"step":"north"},{"step":"north"},{"step":"north"},{"step":"north"},{"step":"northeast"},{"step":"north"},{"step":"north"},{"step":"northeast"},{"step":"northeast"},{"step":"north"},{"step":"northeast"},{"step":"northeast"},{"step":"northeast"},{"step":"northeast"},{"step":"northwest"},{"step":"north"},{"step":"north"},{"step":"northeast"},{"step":"north"},{"step":"northeast"},{"step":"northeast"},{"step":"northeast"},{"step":"northeast"},{"step":"northwest"},{"step":"northwest"},{"step":"southwest"},{"step":"southwest"},{"step":"northwest"},{"step":"north"},{"step":"northeast"},{"step":"wait"},{"step":"northeast"},{"step":"northeast"},{"step":"northwest"},{"step":"northwest"},{"step":"northwest"},{"step":"northwest"},{"step":"northwest"},{"step":"northwest"},{"step":"northwest"},{"step":"northwest"},{"step":"northwest"},{"step":"northwest"},{"step":"east"},{"step":"east"},"rescue","hint",{"step":"wait"},{"step":"wait"},{"step":"wait"},{"step":"wait"},{"step":"wait"},{"step":"wait"},{"step":"wait"},{"step":"wait"},{"step":"wait"},{"step":"wait"},{"step":"wait"},{"step":"wait"},{"step":"wait"},{"step":"south"},{"step":"south"},{"step":"south"},{"step":"south"},{"step":"southwest"},{"step":"southeast"},{"step":"south"},{"step":"southeast"},{"step":"east"},{"step":"southeast"},{"step":"east"},{"step":"northeast"},{"step":"wait"},{"step":"wait"},{"step":"wait"},{"step":"wait"},{"step":"wait"},{"step":"wait"},{"step":"wait"},{"step":"east"},{"step":"wait"},{"step":"east"},{"step":"southeast"},{"step":"southeast"},{"step":"southeast"},{"step":"southeast"},{"step":"southeast"},{"step":"southeast"},{"step":"southeast"},{"step":"southeast"},{"step":"southeast"},{"step":"southeast"},{"step":"southeast"},{"step":"southeast"},{"step":"southeast"},{"step":"southeast"},{"step":"southeast"},{"step":"southeast"},{"step":"wait"},{"step":"north"},{"step":"southeast"},{"step":"wait"},{"step":"northwest"},{"step":"north"},{"step":"northeast"},{"step":"northeast"},{"step":"northeast"},{"step":"northeast"},{"step":"northeast"},{"step":"southwest"},{"step":"southwest"},{"step":"southwest"},{"step":"southeast"},{"step":"south"},{"step":"southwest"},{"step":"southwest"},"hint",{"step":"wait"},{"step":"northwest"},{"step":"northwest"},{"step":"northwest"},{"step":"northwest"},{"step":"northwest"},{"step":"southwest"},{"step":"southwest"},{"step":"northwest"},{"step":"southwest"},{"step":"southwest"},{"step":"southwest"},{"step":"west"},{"step":"northwest"},{"step":"northwest"},{"step":"northwest"},{"step":"northwest"},{"step":"northwest"},{"step":"west"},{"step":"southwest"},{"step":"southwest"},{"step":"west"},{"step":"southwest"},{"step":"northwest"},{"step":"northwest"},{"step":"west"},{"step":"southwest"},{"step":"southwest"},{"step":"southwest"},{"step":"southwest"},{"step":"southeast"},{"step":"wait"},{"step":"wait"},{"step":"west"},{"step":"east"},{"step":"west"},{"step":"southwest"},{"step":"southwest"},{"step":"west"},{"step":"west"},{"step":"southwest"},{"step":"southwest"},{"step":"southwest"},{"step":"southwest"},{"step":"west"},{"step":"southwest"},{"step":"southwest"},{"step":"southwest"},{"step":"southwest"},{"step":"southwest"},{"step":"southeast"},{"step":"southeast"},{"step":"southeast"},{"step":"southeast"},{"step":"southwest"},{"step":"southwest"},{"step":"south"},{"step":"southeast"},{"step":"southeast"},{"step":"southeast"},{"step":"southeast"},{"step":"southeast"},{"step":"southeast"},{"step":"southeast"},{"step":"southeast"},{"step":"southeast"},{"step":"southeast"},{"step":"southeast"},{"step":"south"},{"step":"south"},{"step":"southwest"},"hint",{"step":"west"},{"step":"northwest"},{"step":"northwest"},{"step":"northwest"},{"step":"northwest"},{"step":"northwest"},{"step":"northwest"},{"step":"northwest"},{"step":"northwest"},{"step":"northwest"},{"step":"northwest"},{"step":"northwest"},{"step":"northwest"},{"step":"northwest"},{"step":"northwest"},{"step":"northwest"},{"step":"northwest"},{"step":"northwest"},{"step":"northwest"},{"step":"northwest"},{"step":"northwest"},{"step":"northwest"},{"step":"northwest"},{"step":"wait"},{"step":"wait"},{"step":"wait"},{"step":"northwest"},{"step":"north"},{"step":"northeast"},{"step":"north"},{"step":"northwest"},{"step":"northwest"},{"step":"north"},{"step":"northwest"},{"step":"north"},{"step":"northeast"},{"step":"northwest"},{"step":"northwest"},{"step":"northwest"},{"step":"north"},{"step":"northwest"},{"step":"northwest"},{"step":"northwest"},{"step":"northwest"},{"step":"south"},{"step":"southeast"},{"step":"southeast"},{"step":"southeast"},{"step":"east"},{"step":"wait"},{"step":"east"},{"step":"northeast"},{"step":"northeast"},{"step":"northeast"},{"step":"north"},{"step":"northeast"},{"step":"northeast"},{"step":"north"},{"step":"northwest"},{"step":"northwest"},{"step":"north"},{"step":"north"},{"step":"northwest"},{"step":"northwest"},{"step":"northwest"},{"step":"northwest"},{"step":"northwest"},"hint",{"step":"southeast"},{"step":"southeast"},{"step":"southeast"},{"step":"southeast"},{"step":"northeast"},{"step":"southeast"},{"step":"southeast"},{"step":"southeast"},{"step":"southeast"},{"step":"southeast"},{"step":"southeast"},{"step":"southeast"},{"step":"southeast"},{"step":"southeast"},{"step":"southeast"},{"step":"southeast"},{"step":"southeast"},{"step":"southeast"},{"step":"southeast"},{"step":"southeast"},{"step":"southeast"},{"step":"southeast"},{"step":"southeast"},{"step":"southeast"},{"step":"southeast"},{"step":"southeast"},{"step":"southeast"},{"step":"northeast"},{"step":"northeast"},{"step":"east"},{"step":"southeast"},{"step":"southeast"},{"step":"southeast"},{"step":"southeast"},{"step":"southeast"},{"step":"southeast"},{"step":"southeast"},{"step":"southeast"},{"step":"southeast"},{"step":"east"},{"step":"northeast"},{"step":"northeast"},{"step":"southeast"},{"step":"southeast"},{"step":"southeast"},{"step":"southeast"},{"step":"southeast"},{"step":"southeast"},{"step":"east"},{"step":"southeast"},{"step":"southeast"},{"step":"southeast"},{"step":"southeast"},{"step":"northeast"},{"step":"northeast"},{"step":"east"},{"step":"southeast"},{"step":"east"},{"step":"southeast"},{"step":"northeast"},{"step":"northeast"},{"step":"northeast"},{"step":"northeast"},{"step":"northeast"},{"step":"southeast"},{"step":"southeast"},{"step":"southeast"},{"step":"southeast"},{"step":"southeast"},{"step":"southeast"},{"step":"southeast"},{"step":"southeast"},{"step":"southwest"},{"step":"southwest"},{"step":"south"},{"step":"southeast"},{"step":"southeast"},"hint",{"step":"west"},{"step":"west"},{"step":"southwest"},{"step":"southwest"},{"step":"southwest"},{"step":"southwest"},{"step":"southwest"},{"step":"southwest"},{"step":"west"},{"step":"southwest"},{"step":"southwest"},{"step":"southwest"},{"step":"southwest"},{"step":"southwest"},{"step":"west"},{"step":"west"},{"step":"northwest"},{"step":"northwest"},{"step":"west"},{"step":"west"},{"step":"southwest"},{"step":"southwest"},{"step":"wait"},{"step":"west"},{"step":"west"},{"step":"west"},{"step":"west"},{"step":"west"},{"step":"west"},{"step":"northwest"},{"step":"west"},{"step":"northwest"},{"step":"northeast"},{"step":"northeast"},{"step":"northeast"},{"step":"northeast"},{"step":"northeast"},{"step":"northeast"},{"step":"northeast"},{"step":"northeast"},{"step":"northeast"},{"step":"west"},{"step":"west"},{"step":"northwest"},{"step":"northwest"},{"step":"west"},{"step":"northwest"},{"step":"west"},{"step":"southwest"},{"step":"west"},{"step":"southwest"},{"step":"west"},{"step":"west"},{"step":"west"},{"step":"southwest"},{"step":"northwest"},{"step":"west"},{"step":"southwest"},{"step":"southwest"},{"step":"southwest"},{"step":"southwest"},{"step":"southwest"},"hint",{"step":"wait"},{"step":"wait"},{"step":"wait"},{"step":"wait"},{"step":"wait"},{"step":"wait"},{"step":"wait"},{"step":"wait"},{"step":"wait"},{"step":"wait"},{"step":"wait"},{"step":"wait"},{"step":"wait"},{"step":"wait"},{"step":"wait"},{"step":"wait"},{"step":"wait"},{"step":"wait"},{"step":"wait"},{"step":"wait"},{"step":"wait"},{"step":"wait"},{"step":"wait"},{"step":"wait"},{"step":"wait"},{"step":"west"},{"step":"west"},{"step":"west"},{"step":"west"},{"step":"west"},{"step":"west"},{"step":"west"},{"step":"west"},{"step":"west"},{"step":"west"},{"step":"northwest"},{"step":"west"},{"step":"southwest"},{"step":"southwest"},{"step":"west"},{"step":"west"},{"step":"southwest"},{"step":"northwest"},{"step":"northwest"},{"step":"southwest"},{"step":"southwest"},{"step":"southwest"},{"step":"southwest"},{"step":"west"},{"step":"wait"},{"step":"wait"},{"step":"north"},{"step":"northwest"},{"step":"northwest"},{"step":"northwest"},{"step":"northwest"},{"step":"southeast"},{"step":"southeast"},{"step":"southeast"},{"step":"southeast"},{"step":"east"},{"step":"northeast"},{"step":"northeast"},{"step":"northeast"},{"step":"northeast"},{"step":"east"},{"step":"northeast"},{"step":"southeast"},{"step":"east"},{"step":"east"},{"step":"east"},{"step":"southeast"},{"step":"east"},{"step":"east"},{"step":"northeast"},{"step":"east"},{"step":"east"},{"step":"east"},{"step":"east"},{"step":"east"},{"step":"east"},{"step":"east"},{"step":"east"},{"step":"southeast"}]}
